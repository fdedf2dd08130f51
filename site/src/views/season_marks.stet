// The marks that sum up a bird's last season, each with a shape of its own.
import icons { Icon }
import ../rules/form { Mark }

view MarkIcon(mark: Mark) {
  match mark {
    :home => <Icon name={icons.house}/>
    :flying => <Icon name={icons.bird}/>
    :boarding => <Icon name={icons.bed}/>
    :not_flown => <Icon name={icons.minus}/>
    :not_kept => "?"
  }
}

pub view SeasonMarks(marks: [Mark]) {
  <span class="marks">
    for i, mark in marks key i {
      <span class="mark mark-{mark.name}" role="img" aria-label={mark.label} data-tip={mark.label}>
        <MarkIcon mark={mark}/>
      </span>
    }
  </span>
}

pub view MarkKey(has_lost_flights: Bool) {
  <p class="mark-key">
    <span>"Last season’s tosses and race:"</span>
    for mark in Mark.all {
      if mark == :not_kept and not has_lost_flights { continue }
      <span>
        <span class="mark mark-{mark.name}" aria-hidden="true"><MarkIcon mark={mark}/></span>
        {mark.label}
      </span>
    }
  </p>
}
