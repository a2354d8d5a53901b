// Map files to start from. The tests in src/ use these too.
import json

// A field of grass.
pub fn blank_map(width: Int, height: Int) -> Text {
  map_of(List.filled(height + 1, "g".repeat(width + 1)))
}

// A map with these rows of corners, whose tiles are left for the editor to pick.
pub fn map_of(corners: [Text]) -> Text {
  (width, height) = (corners[0].size - 1, corners.size - 1)
  json.object()
    .put("width", width)
    .put("height", height)
    .put("tiles", List.filled(height, List.filled(width, 0)))
    .put("objects", List<Int>())
    .put("missing", List<Int>())
    .put("locked", List<Int>())
    .put("corners", corners)
    .finish()
}
