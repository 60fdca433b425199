// A slow, plain notebook, written from the spec's words. It has no hashes: a version is its code,
// and a result is the whole story of how it was made.

pub const deleted = "(deleted)"

pub data Run { code: Text, story: Text, input_stories: List<Text> }
pub data Cell { id: Text, codes: List<Text>, runs: List<Run> = [] }
pub data Notebook { cells: List<Cell> = [] }

// Code is as in "c = a b", which defines c and reads a and b.
pub fn reads(code: Str) -> List<Text> {
  ["a", "b", "c"].filter(name => (code.cut('=').1 else "").contains(name)).map(name => Text(name))
}

fn defines(code: Str, name: Str) -> Bool { code != deleted and code.cut('=').0.contains(name) }

pub fn Notebook.find(self, id: Str) -> Size {
  @cells.find_where(cell => cell.id == id) else panic("no such cell")
}

pub fn Notebook.put(edit self, take cell: Cell, after: Text?) {
  @cells.retain(other => other.id != cell.id)
  @cells.insert(if after is some(id) { @find(id) + 1 } else { 0 }, cell)
}

pub fn Notebook.rewrite(edit self, id: Str, seen: [Text], code: Text) {
  edit cell = @cells[@find(id)]
  if cell.codes.has(code) or not seen.has(code) {
    cell.codes.retain(other => other == code or not seen.has(other))
  }

  cell.codes.push_unique(code)
}

pub fn Notebook.source(self, at: Size, name: Str) -> Size? {
  @cells[..at].find_last_where(cell => cell.codes.any(code => defines(code, name)))
}

// The stories of what the cell would read if it ran now, or none if it can't run now.
pub fn Notebook.input_stories(self, at: Size) -> List<Text>? {
  [code] = @cells[at].codes else return none
  if code == deleted { return none }
  var stories = List<Text>()
  for name in reads(code) { stories.push((try @current(try @source(at, name))).story) }
  stories
}

pub fn Notebook.current(self, at: Size) -> Run? {
  stories = try @input_stories(at)
  @cells[at].runs.last_where(
    run => run.code == @cells[at].codes[0] and run.input_stories == stories
  )
}

pub fn Notebook.run(self, at: Size, stamp: Str) -> Run? {
  input_stories = try @input_stories(at)
  code = @cells[at].codes[0]
  Run {
    code,
    story: "{@cells[at].id} ran {code} ({input_stories.join(", ")}) {stamp}",
    input_stories,
  }
}

// Finds what to rerun by trying each cell from the top.
pub fn Notebook.rerun(self) -> List<Size> {
  var after = copy self, ran = List<Size>()
  for at in 0..@cells.size {
    if @current(at) is not none { continue }
    run = after.run(at, "rerun") else continue
    after.cells[at].runs.push(run)
    ran.push(at)
  }

  ran
}
