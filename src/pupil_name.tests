import sim
import ./reader
import ./samples

fn set_name(name: Str) -> reader.Node {
  reader.parse(fitted(Xy.zero(), name, 4.2, 49.0).text()).children[0]
}

type Length = Int where 1 <= it <= 30

test "invisible characters are kept in a name, but don't change its size" (count: Length) {
  plain = "A" + sim.one_of(["W", "i", " e\u{301}", "李"]).repeat(count)
  pasted = samples.draw_pasted(plain)
  shown = set_name(pasted)
  expect shown.words() == [pasted]
  expect shown.attribute("textLength") == set_name(plain).attribute("textLength")
  expect shown.attribute("font-size") == set_name(plain).attribute("font-size")
}
