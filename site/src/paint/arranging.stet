// Finding room for things on the screen, so that none touches another. All sizes are in pixels.
import ../rules/geometry { Point }

pub data Area { left: F64 = 0.0, top: F64 = 0.0, right: F64 = 0.0, bottom: F64 = 0.0 }

pub fn Area.around(center: Point, width: F64, height: F64) -> Area {
  (left, top) = (center.x - width / 2.0, center.y - height / 2.0)
  Area { left, top, right: left + width, bottom: top + height }
}

pub fn Area.center(self) -> Point { Point((@left + @right) / 2.0, (@top + @bottom) / 2.0) }

pub fn Area.has(self, point: Point) -> Bool {
  @left <= point.x <= @right and @top <= point.y <= @bottom
}

pub fn Area.shifted(self, across: F64, down: F64) -> Area {
  Area { left: @left + across, top: @top + down, right: @right + across, bottom: @bottom + down }
}

// One that's too large for `bounds` shares their top left corner.
pub fn Area.moved_into(self, bounds: Area) -> Area {
  @shifted(
    max(min(bounds.right - @right, 0.0), bounds.left - @left),
    max(min(bounds.bottom - @bottom, 0.0), bounds.top - @top),
  )
}

pub fn Area.is_clear_of(self, others: [Area]) -> Bool {
  others.all(it => @right < it.left or it.right < @left or @bottom < it.top or it.bottom < @top)
}

// The nearest clear area that's straight above or below this one, and in `window` if it can be.
pub fn Area.moved_clear_of(self, others: [Area], window: Area) -> Area {
  shifts =
    [0.0] + others.map(it => it.top - @bottom - 1.0) + others.map(it => it.bottom - @top + 1.0)
  clear = shifts.map(down => @shifted(0.0, down)).filter(it => it.is_clear_of(others))
  nearest =
    clear.min_by(it => (it.top < window.top or it.bottom > window.bottom, (it.top - @top).abs()))
  nearest else panic("there's always room above the topmost")
}

// A wish for one of `spots`, with the best first. One that's needed may be put near the first.
pub data Wish { spots: List<Area>, is_needed: Bool }

// An area for each wish that can be met. The earlier wishes have the first choice.
pub fn arrange(wishes: [Wish], obstacles: [Area], window: Area) -> List<Area?> {
  claim result.size == wishes.size

  // Nothing touches an obstacle, or anything else that's been placed.
  claim every later, found in result {
    if found is some(area) {
      (every obstacle in obstacles { are_apart(area, obstacle) })
        and (every earlier in 0..later {
          if result[earlier] is some(other) { are_apart(area, other) }
        })
    }
  }

  // What's needed is never left out.
  claim every i, wish in wishes {
    if wish.is_needed and not wish.spots.is_empty() { result[i] is not none }
  }

  var taken: List<Area> = obstacles, granted = List<Area?>()
  for wish in wishes {
    invariant every obstacle in obstacles {
      any it in taken { identical(it, obstacle) }
    }

    invariant every placed in granted {
      if placed is some(area) {
        any it in taken { identical(it, area) }
      }
    }

    var found = wish.spots.first_where(spot => spot.is_clear_of(taken))
    if found is none and wish.is_needed and wish.spots.first() is some(best) {
      found = best.moved_clear_of(taken, window)
    }

    if found is some(area) { taken.push(area) }
    granted.push(found)
  }

  granted
}

spec fn are_apart(one: Area, other: Area) -> Bool {
  one.right < other.left
    or other.right < one.left
    or one.bottom < other.top
    or other.bottom < one.top
}
