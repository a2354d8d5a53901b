// Puts a tile's or a stamp's characters on a frame, in their colors.
import colors
import extra/tui { Color, Frame, Style }
import ./grid { Point }
import ./tile_set { Corners, Glyph, Picture, TileSet, Tint }

// `corners` gives the picture the colors of its ground.
pub fn draw_picture(
  edit frame: Frame,
  origin: Point,
  set: TileSet,
  corners: Corners,
  art: Picture,
) {
  for row, glyphs in art {
    for column, glyph in glyphs {
      style = glyph_style(set, glyph, corners, column, row)
      frame.put(origin.x + column, origin.y + row, "{glyph.char}", style)
    }
  }
}

// The colors of a character at this column and row of a tile that has these corners.
pub fn glyph_style(set: TileSet, glyph: Glyph, corners: Corners, column: Int, row: Int) -> Style {
  tint = tint_of(set, glyph).over(ground_tint(set, corners, column, row))
  Style { color: screen_color(tint.ink), background: screen_color(tint.paper) }
}

fn tint_of(set: TileSet, glyph: Glyph) -> Tint { set.tints[glyph.tint else return Tint {}] }

// A character has the colors of the terrain at the corner that it's nearest to.
fn ground_tint(set: TileSet, corners: Corners, column: Int, row: Int) -> Tint {
  terrain = match (row * 2 < set.rows, column * 2 < set.columns) {
    (true, true) => corners.north_west
    (true, false) => corners.north_east
    (false, true) => corners.south_west
    (false, false) => corners.south_east
  }

  set.terrains[terrain].tint
}

fn screen_color(color: colors.Color?) -> Color {
  given = color else return :usual
  :rgb(given.red(), given.green(), given.blue())
}
