// The words that the operator reads. Straights and bends are numbered from 1, starting at end A.
import unicode
import ./part { Part }

pub fn blank(part: Part) -> Text {
  blank = part.blank()
  heading = "Flat length: {blank.length.to_fixed(2)} mm\n"
  if part.bends.is_empty() { return heading }

  var rows: List<List<Text>> = [["Bend", "Angle", "Direction", "Allowance", "Line from end A"]]
  for index, bend in part.bends {
    rows.push([
      "{index + 1}",
      "{bend.angle}°",
      bend.direction.name,
      "{part.allowance(bend).to_fixed(2)} mm",
      "{blank.bend_lines[index].to_fixed(2)} mm",
    ])
  }

  "{heading}\n{unicode.format_table(rows, [:right, :right, :left, :right, :right])}"
}
