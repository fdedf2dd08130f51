// The names on the map. They're laid out here, in pixels, and drawn as text between the canvases.
import ../rules/county { building_places }
import ../rules/geometry { Point }
import ./arranging { Area, Wish, arrange }
import ./drawing { kilometers_per_dot }
import ./scope { Scope }
import ./screen { Screen }

// A size is in dots.
pub table Lettering | size: F64 | slant: Literal | weight: Literal | color: Literal
    | halo: Literal {
  landmark  | 12.0 | "normal" | "normal" | "#3a3028" | "#f3ead0"
  host      | 11.5 | "italic" | "normal" | "#4c6378" | "#f3ead0"
  loft      | 14.0 | "normal" | "bold"   | "#8f271d" | "#f3ead0"
  race      | 13.0 | "normal" | "bold"   | "#3a3028" | "#f3ead0"
  bird      | 13.0 | "normal" | "bold"   | "#fffdf6" | "#3a3028"
  sea       | 15.0 | "italic" | "normal" | "#5f8a8c" | "none"
  moor      | 13.0 | "italic" | "normal" | "#8f4526" | "none"
  moor_note | 11.0 | "italic" | "normal" | "#8f4526" | "none"
  north     | 15.0 | "normal" | "bold"   | "#3a3028" | "none"
  needle    | 13.0 | "italic" | "normal" | "#4f2a92" | "none"
  scale     | 12.0 | "normal" | "normal" | "#3a3028" | "none"
}

// In pixels on the screen.
pub type LegibleSize = F64 where it >= 10.0
const smallest_size = 10.0

const halo_ems = 0.24
const line_ems = 1.15

// A browser rounds a line of type out to whole pixels.
const slack = 2.0

// A name is centered `drop` kilometers below its place, or above if that's negative. One that isn't
// needed is left out if there's no room for it.
pub data Name {
  text: Text,
  lettering: Lettering,
  place: Point,
  drop: F64 = 0.0,
  is_needed: Bool = false,
}

// A place's name draws back with the county. The birds and the scale bar are placed on the sheet.
fn scope_of(name: Name, screen: Screen) -> Scope {
  if name.lettering is :bird | :scale { Scope {} } else { screen.scope }
}

// The pixels in each kilometer of a name's size and drop.
fn scale_of(name: Name, screen: Screen) -> F64 {
  screen.width / county.width / scope_of(name, screen).stretch
}

// A name as it's written on the screen.
pub data Label { text: Text, lettering: Lettering, size: LegibleSize, area: Area }

// The earlier names have the first choice of room. `ems` measures a name, in its own type's size.
pub fn lay_out(
  names: [Name],
  screen: Screen,
  scale_bar: Area,
  ems: fn(Name) -> F64,
) -> List<Label> {
  // The names that must stay by their places go first, so that a bird's can make way for them too.
  obstacles: List<Area> = [screen.buttons, scale_bar]
  fixed = labels_for(names.filter(is_fixture), screen, obstacles, ems)
  rest = names.filter(name => not is_fixture(name))
  fixed + labels_for(rest, screen, obstacles + fixed.map(label => label.area), ems)
}

fn is_fixture(name: Name) -> Bool { name.is_needed and name.lettering != :bird }

fn labels_for(
  names: [Name],
  screen: Screen,
  obstacles: [Area],
  ems: fn(Name) -> F64,
) -> List<Label> {
  wishes = names.map(name => Wish {
    spots: spots_for(name, ems(name), screen, obstacles),
    is_needed: name.is_needed,
  })

  var labels = List<Label>()
  for i, found in arrange(wishes, obstacles, screen.window) {
    (name, area) = (names[i], found else continue)
    labels.push(Label {
      text: name.text,
      lettering: name.lettering,
      size: size_of(name, screen),
      area,
    })
  }

  labels
}

// The size that a name would be if it only grew and shrank with the map.
fn natural_size(name: Name, screen: Screen) -> F64 {
  name.lettering.size * kilometers_per_dot * scale_of(name, screen)
}

fn size_of(name: Name, screen: Screen) -> LegibleSize {
  max(natural_size(name, screen), smallest_size)
}

fn spots_for(name: Name, ems: F64, screen: Screen, obstacles: [Area]) -> List<Area> {
  size = size_of(name, screen)
  (width, height) = ((ems + halo_ems) * size + slack, line_ems * size + slack)
  middle = Area.around(screen.pixel_of(scope_of(name, screen).on_sheet(name.place)), width, height)

  // A name that's been enlarged grows away from its place.
  growth = (height - line_ems * natural_size(name, screen) - slack) / 2.0
  drop = name.drop * scale_of(name, screen) + growth * name.drop.clamp(-1.0, 1.0)
  if name.lettering == :bird {
    bird_spots(middle.shifted(0.0, drop), middle.shifted(0.0, -drop), screen.window, obstacles)
  } else {
    place_spots(name, middle.shifted(0.0, drop), screen)
  }
}

// A bird's name can go above it or below, or make way for the obstacles.
fn bird_spots(above: Area, below: Area, window: Area, obstacles: [Area]) -> List<Area> {
  sides = [above, below].filter(it => window.top <= it.top and it.bottom <= window.bottom)
  sides.map(it => it.moved_into(window))
    + [above.moved_into(window).moved_clear_of(obstacles, window)]
}

// A place's name can shift a little to either side. It doesn't fit if it would run off the county,
// or lie on some other building.
fn place_spots(name: Name, spot: Area, screen: Screen) -> List<Area> {
  (origin, far_corner) = (Point(0.0, 0.0), Point(county.width, county.height))
  if name.is_needed {
    return [spot.moved_into(screen.area_between(origin, far_corner))]
  }

  land = screen.area_between(screen.scope.on_sheet(origin), screen.scope.on_sheet(far_corner))
  others = building_places
    .filter(it => it != name.place)
    .map(it => screen.pixel_of(screen.scope.on_sheet(it)))
  spots = [0.0, -0.15, 0.15].map(share => spot.shifted((spot.right - spot.left) * share, 0.0))
  spots.filter(it => it.moved_into(land) == it and not others.any(other => it.has(other)))
}
