// A program that makes every call that the package offers, and rebuilds units of many kinds.
// test/caller.sh releases it from a project of its own.
import readplan { Range, Request, Source }

data Reading { value: Int, is_valid: Bool }
type Cell = blank | number(F64) | texts(List<Text>)

// Whether two units come back from a plan without marks, and from one with them.
fn come_back<T: Copy + Owned + Equal>(take units: List<T>, source: Source) -> Bool {
  range = Range.at(0, 2) else return false
  unmarked = readplan.plan([range], source)
  marked = readplan.plan_marked([Request { range, is_whole: true }], source)
  answers = [units]
  not range.is_empty()
    and range.size() == units.size
    and unmarked.rebuild(0, answers) == units
    and marked.rebuild(0, answers) == units
}

fn all_come_back(source: Source) -> Bool {
  come_back<u8>([1, 2], source)
    and come_back<u16>([1, 65_535], source)
    and come_back<Int>([-1, 2], source)
    and come_back<Bool?>([none, true], source)
    and come_back<Text>(["one", "two"], source)
    and come_back<Cell>([:number(1.5), :texts(["two"])], source)
    and come_back<List<Cell>>([[], [:blank]], source)
    and come_back<Reading>(
      [Reading { value: 1, is_valid: true }, Reading { value: 2, is_valid: false }],
      source,
    )
}

fn main() {
  for even_cuts in [false, true] {
    source = Source { cost_per_fetch: 100, cost_per_unit: 1, max_fetch_size: 10, even_cuts }
    Console.print("{all_come_back(source)}") catch problem { Console.print("{problem}") }
  }
}
