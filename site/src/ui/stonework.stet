// Carved stone. The site's pictures take their colors from attributes and not from the style sheet,
// so that a saved copy looks the same.
import ../masonry/course { Molding }
import ../masonry/stones { Stone, joint_lines }

// A molding is painted as narrower and narrower lines, each of them along every stone before the
// next begins. Where two bars meet, their lines then run into each other as a mason's miter does.
table Cut  | share: F64 | lift: F64 | color: Literal {
  edge     | 1.0        | 0.0       | "#4a3c31"
  chamfer  | 0.88       | 0.0       | "#a48f6f"
  lit_side | 0.56       | 0.15      | "#f6ebcf"
  hollow   | 0.44       | 0.0       | "#86735a"
  fillet   | 0.33       | 0.02      | "#e6d6b0"
}

pub view Stonework(stones: [Stone]) {
  <g fill="none" stroke-miterlimit="7">
    for molding in Molding.all {
      <Carving molding={molding} stones={stones.filter(stone => stone.molding == molding)}/>
    }
  </g>
}

view Carving(molding: Molding, stones: [Stone]) {
  live lines = stones.map(lines_of).join("")
  live ends = stones.flat_map(stone => stone.ends).map(end => "M{end.svg()}h0").join("")
  live joints = joint_lines(stones).map(((from, to)) => "M{from.svg()}L{to.svg()}").join("")

  if stones.is_empty() { return }
  <g class="carving-{molding.name}">
    <path
      class="stones"
      d={@lines}
      stroke="#0b0818"
      stroke-opacity="0.45"
      stroke-width={molding.width}
      transform="translate(2 3)"
    />
    for cut in Cut.all {
      lift = -cut.lift * molding.width
      <g
        stroke={cut.color}
        stroke-width={cut.share * molding.width}
        transform="translate({lift} {lift})"
      >
        <path d={@lines}/>
        <path d={@ends} stroke-linecap="round"/>
      </g>
    }
    // No two blocks from a quarry are quite the same shade.
    for i, stone in stones key i {
      <path
        d={lines_of(stone)}
        stroke="#6b4a22"
        stroke-opacity={weathering(stone)}
        stroke-width={molding.width}
      />
    }
    <path class="joints" d={@joints} stroke="#382c24" stroke-width="1.6"/>
  </g>
}

fn lines_of(stone: Stone) -> Text { stone.pieces.map(piece => piece.svg()).join("") }

fn weathering(stone: Stone) -> F64 {
  place = stone.pieces[0].at(0.0)
  (0.1 + 0.1 * (place.x.round() * 12.9 + place.y.round() * 78.2).sin()).round_to(2)
}
