// The spec's rules, written out one position and one block at a time. Nothing here calls the
// package's code.
import readplan { Plan, Range, Source }

pub fn span(start: Int, end: Int) -> Range { Range { start, end } }

fn positions(range: Range) -> List<Int> {
  List.filled_by(range.end - range.start, i => range.start + i)
}

fn blocks(range: Range, source: Source) -> Set<Int> {
  Set.of(positions(range).map(position => position / source.block_size))
}

fn touches_forbidden_block(range: Range, source: Source) -> Bool {
  source.forbidden.any(region => blocks(region, source).has_any(blocks(range, source)))
}

pub fn expect_sound(plan: Plan, wanted: [Range], source: Source) {
  var cost: i128 = 0
  for index, fetch in plan.fetches {
    expect fetch.start % source.block_size == 0 and fetch.end % source.block_size == 0
    expect 0 < fetch.end - fetch.start <= source.max_fetch_size
    expect not touches_forbidden_block(fetch, source)
    expect index == 0 or plan.fetches[index - 1].end <= fetch.start
    cost += i128(source.cost_per_fetch) + i128(source.cost_per_unit) * i128(fetch.end - fetch.start)
  }

  expect plan.cost == cost
  expect plan.outcomes.size == wanted.size

  for index, request in wanted {
    match plan.outcomes[index] {
      :forbidden => expect touches_forbidden_block(request, source)
      :pieces(pieces) => {
        expect not touches_forbidden_block(request, source)
        expect pieces.all(piece => piece.start < piece.end)
        expect positions(request) == pieces.flat_map(piece => {
          copy positions(plan.fetches[piece.fetch])[piece.start..piece.end]
        })
      }
    }
  }
}
