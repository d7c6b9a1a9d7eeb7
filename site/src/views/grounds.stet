// The street, the pavement and the garden. Like every drawing here, it's measured in centimeters.
import random
import ../rules/lot { Area, Layout }
import ../rules/steering { cell }

pub const width = lot.width * cell
pub const height = lot.height * cell

pub view Patch(area: Area, inset: Int = 0, ...rect) {
  <rect
    x={area.left * cell + inset}
    y={area.top * cell + inset}
    width={(area.right - area.left) * cell - 2 * inset}
    height={(area.bottom - area.top) * cell - 2 * inset}
    ...
  />
}

// The outline of the drive and the lot, going clockwise from the street.
fn pavement(layout: Layout) -> Text {
  (lanes, aisle) = (layout.lanes(), layout.aisle())
  "M -1 -1 H {lot.street_east} V {lot.drive_north - 1} q 0 1 1 1 H {lot.width + 1}"
    + " V {lot.drive_south} H {aisle.right} V {lanes.top} H {lanes.right} V {lanes.bottom}"
    + " H {aisle.right} V {aisle.bottom} H {aisle.left} V {lanes.bottom} H {lanes.left}"
    + " V {lanes.top} H {aisle.left} V {lot.drive_south} H {lot.street_east + 1} q -1 0 -1 1"
    + " V {lot.height + 1} H -1 Z"
}

pub view Ground(layout: Layout) {
  <rect fill="#3d6b4a" width={width} height={height}/>
  <g transform="scale({cell})">
    <rect fill="#a39683" x="5" y="3.5" width="39" height="2.5"/>
    <path class="flagstones" d="M 5 4.8 H 44 M 5 5.4 H 44"/>
    <path class="pavement" d={pavement(layout)}/>
    <rect fill="#42454f" x="0" y="0" width="4.92" height={lot.height}/>
    <rect fill="#8d8a85" x="0" y="0" width="0.8" height={lot.height}/>
    <path class="center-line" d="M 2.85 -0.4 V {lot.height}"/>
  </g>
  <Garden layout={layout}/>
}

pub view Markings(layout: Layout) {
  for space in layout.spaces() key space.name {
    <Patch
      class="bay-{space.kind.name}"
      area={space.area()}
      inset={if space.kind == :stall { 0 } else { 16 }}
    />
    if space.kind == :fire_lane {
      <text class="paint fire" x={space.node.pose().center.x} y={space.node.y * cell}>
        "FIRE LANE"
      </text>
    }
  }
  <text class="paint" x={lot.stand.pose().center.x} y={lot.stand.y * cell}>"VALET"</text>
  <text class="paint" x={lot.curb.pose().center.x} y={lot.curb.y * cell}>"PICK UP"</text>
  for x in [8, 38] {
    <path class="arrow" d="M {x * cell} {8 * cell} h 240 m -70 -55 l 70 55 l -70 55"/>
  }
}

data Tree { x: Int, y: Int, radius: Int, shade: Int }

// Trees are scattered wherever their crowns keep clear of the pavement and of each other.
fn plant_trees(layout: Layout) -> List<Tree> {
  var rng = random.new(11), trees = List<Tree>()
  for _ in 0..260 {
    tree = Tree {
      x: rng.between(5 * cell, width),
      y: rng.between(11 * cell, height + cell),
      radius: rng.between(110, 230),
      shade: rng.below(3),
    }

    is_crowded = trees.any(
      other => F64(other.x - tree.x).hypot(F64(other.y - tree.y))
        < F64(other.radius + tree.radius + 40)
    )
    if not is_crowded and not is_near_pavement(layout, tree) { trees.push(tree) }
  }

  trees
}

fn is_near_pavement(layout: Layout, tree: Tree) -> Bool {
  street = Area { left: 0, top: 0, right: lot.street_east, bottom: 99 }
  drive = Area { left: 0, top: 0, right: 99, bottom: lot.drive_south }
  gap = tree.radius + 70
  [street, drive, layout.lanes(), layout.aisle()].any(
    area => area.left * cell - gap < tree.x < area.right * cell + gap
      and area.top * cell - gap < tree.y < area.bottom * cell + gap
  )
}

view Garden(layout: Layout) {
  lanes = layout.lanes()

  for (from, to) in [(lanes.left, lot.aisle_west), (lot.aisle_east, lanes.right)] key from {
    hedge = "M {from * cell + 70} {lot.drive_south * cell + 65} H {to * cell - 70}"
    <path class="hedge" d={hedge}/>
    <path class="hedge-leaves" d={hedge}/>
  }
  for i, tree in plant_trees(layout) key i {
    <g
      class="tree-{tree.shade}"
      transform="translate({tree.x} {tree.y}) scale({F64(tree.radius) / 100.0})"
    >
      <circle fill="#0004" cx="14" cy="18" r="100"/>
      <g transform="rotate({i * 47})">
        <path class="crown" d={crown}/>
        <path fill="#fff1" transform="scale(0.66) rotate(24)" d={crown}/>
        <path fill="#fff1" transform="scale(0.34)" d={crown}/>
      </g>
    </g>
  }
}

const crown = "M 85 0 A 38 38 0 0 1 53 66 A 38 38 0 0 1 -19 83 A 38 38 0 0 1 -77 37 "
  + "A 38 38 0 0 1 -77 -37 A 38 38 0 0 1 -19 -83 A 38 38 0 0 1 53 -66 A 38 38 0 0 1 85 0"

// `darkness` goes from 0 in the afternoon to 1 at night, when the lamps have come on.
pub view Nightfall(layout: Layout, darkness: F64) {
  lanes = layout.lanes()
  lamps = [
    (lot.street_east, 2),
    (lot.street_east, 13),
    (lot.street_east, 22),
    (12, 6),
    (22, 5),
    (31, 6),
    (40, 6),
    (lot.aisle_west, lanes.bottom),
    (lot.aisle_east, lanes.bottom),
    (lanes.left, lanes.top),
    (lanes.right, lanes.top),
    (lanes.right, lanes.bottom),
  ]

  <radialGradient id="lamplight">
    <stop offset="0" stop-color="#ffd489" stop-opacity="0.42"/>
    <stop offset="0.4" stop-color="#ffc56e" stop-opacity="0.15"/>
    <stop offset="1" stop-color="#ffc56e" stop-opacity="0"/>
  </radialGradient>
  <rect fill="#090d28" width={width} height={height} opacity={0.15 + darkness * 0.47}/>
  for i, (x, y) in lamps key i {
    <circle fill="url(#lamplight)" cx={x * cell} cy={y * cell} r="720" opacity={darkness}/>
    <circle fill="#ffe9bd" stroke="#1b1d26" stroke-width="10" cx={x * cell} cy={y * cell} r="22"/>
  }
}
