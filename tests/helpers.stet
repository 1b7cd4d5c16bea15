// Short ways to write a case. This isn't a .tests file, so that the programs in test/ and slow/ can
// import it too.
import readplan { Range, Request, Source }

// The last position at which a range can end.
pub const last = Int.max_value()

pub const remote = Source { cost_per_fetch: 100, cost_per_unit: 1, max_fetch_size: 10 }

pub fn span(start: Int, end: Int) -> Range { Range { start, end } }

pub fn whole(start: Int, end: Int) -> Request {
  Request { range: span(start, end), is_whole: true }
}

pub fn loose(start: Int, end: Int) -> Request { Request { range: span(start, end) } }

pub fn marked(wanted: [Range]) -> List<Request> {
  wanted.map(range => Request { range, is_whole: true })
}

pub fn unmarked(wanted: [Range]) -> List<Request> { wanted.map(range => Request { range }) }

pub fn ranges_in(requests: [Request]) -> List<Range> { requests.map(request => request.range) }

pub fn answers(texts: [Str]) -> List<List<u8>> { texts.map(text => copy text.bytes) }
