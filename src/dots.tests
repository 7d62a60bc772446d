import ./plane { point }

const style: [u8] = embed "style.html"
const branch_style: [u8] = embed "branch_style.html"

test "a dot's rim is half of the outline that its style gives it, rounded up to 0.01 mm" {
  kind = each(DotKind.all)
  css = concat([style, branch_style]).utf8_lossy()
  rule = css.lines().first_where(line => line.contains(".{kind.class} ")) else panic("no style")
  width = (rule.cut_text("stroke-width: ").1 else "").trim_suffix(" }").to_float()
    else panic("no outline")
  expect width / 2.0 <= kind.rim < width / 2.0 + 0.01
}

test "a leader passes under a dot that's on its way, but not one that overlaps its own" {
  leader = Leader(point(0, 0), point(10, 0))
  expect leader.passes_under(each(point(0.6, 0), point(5, 0.9), point(9.9, -0.9)), 1)
  expect not leader.passes_under(each(point(0.4, 0), point(-2, 0), point(5, 1.1), point(11, 0)), 1)
}
