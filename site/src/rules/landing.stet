// Finds where a piece that's being carried would be set down.
import ./arrange { Spot }
import ./layout { Layout, Point, deck_height }
import ./pieces { Letter, Piece }
import ./rig { Rig }

// `marker` is the point on the surface, between the piece's new neighbors.
pub data Landing { spot: Spot, marker: Point }

// The top of the table, or of a board.
data Surface { base: Letter?, middle: Point }

// A board is carried by one end, so what counts is the pointer, and not the piece's middle.
// `lowered` is how far the piece is below where it stood.
pub fn find(rig: Rig, piece: Piece, pointer_x: F64, lowered: F64) -> Landing? {
  layout = Layout.of(rig)
  foot = Point { x: pointer_x, y: (try layout.stand(piece)).foot.y + lowered }
  surface = nearest_surface(rig, layout, piece, foot)
  row = arrange.riders(rig, surface.base)
    .filter(it => it != piece)
    .filter_map(it => layout.stand(it))
  index = row.count(it => it.foot.x < foot.x)
  x = if index > 0 {
    row[index - 1].foot.x + row[index - 1].width / 2.0
  } else if row.first() is some(next) {
    next.foot.x - next.width / 2.0
  } else {
    surface.middle.x
  }

  Landing { spot: Spot { base: surface.base, index }, marker: Point { x, y: surface.middle.y } }
}

fn nearest_surface(rig: Rig, layout: Layout, piece: Piece, foot: Point) -> Surface {
  var nearest = Surface { base: none, middle: Point { x: 0.0, y: 0.0 } }
  for stand in layout.stands {
    :board(letter) = stand.piece else continue
    top = Point { x: stand.foot.x, y: stand.foot.y - deck_height }
    is_over = (foot.x - top.x).abs() <= stand.width / 2.0
    is_nearer = (foot.y - top.y).abs() < (foot.y - nearest.middle.y).abs()
    if is_over and is_nearer and arrange.can_stand(rig, piece, letter) {
      nearest = Surface { base: letter, middle: top }
    }
  }

  nearest
}
