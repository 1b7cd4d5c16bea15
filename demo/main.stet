// Reads five words from a "remote" text in two fetches, and keeps clear of a secret.
import readplan { Range, Source }

const file = "The quick brown fox [PIN 4921] jumps over the very lazy dog."

// A real program would send an HTTP range request here, or read from a disk. It returns as much of
// the range as the file has.
fn fetch(range: Range) -> List<u8> {
  claim never panics

  copy file.bytes[min(range.start, file.size)..min(range.end, file.size)]
}

fn main() {
  wanted = [
    Range { start: 56, end: 59 },
    Range { start: 4, end: 9 },
    Range { start: 25, end: 29 },
    Range { start: 16, end: 19 },
    Range { start: 37, end: 41 },
    Range { start: 51, end: 55 },
    Range { start: 56, end: 70 },
  ]

  source = Source {
    cost_per_fetch: 20,
    cost_per_unit: 1,
    block_size: 4,
    max_fetch_size: 32,
    forbidden: [Range { start: 20, end: 30 }],
    size: file.size,
  }

  plan = readplan.plan(wanted, source)
  for range in plan.fetches { Console.print("fetch {range.start}..{range.end}") }
  Console.print("cost {plan.cost}")

  answers = plan.fetches.map(fetch)
  for index, range in wanted {
    match plan.outcomes[index] {
      :forbidden => Console.print("{range.start}..{range.end} is forbidden")
      :past_end => Console.print("{range.start}..{range.end} is past the end")
      :too_large => Console.print("{range.start}..{range.end} is too large")
      :pieces(_) => {
        word = plan.rebuild(index, answers).utf8_lossy()
        Console.print("{range.start}..{range.end} is \"{word}\"")
      }
    }
  }
}
