// A slow, plain notebook, written from the spec's words. It has no hashes: a version is its code,
// and a result is the whole story of how it was made.

pub const deleted = "(deleted)"

pub data Run { code: Text, story: Text, input_stories: List<Text> }

pub data Cell {
  id: Text,
  codes: List<Text>,
  authors: Map<Text, Text>,
  runs: List<Run> = [],
  pinned: Run? = none,
}

pub data Notebook { cells: List<Cell> = [] }

// A change as the model sees it. Each begins with its cell's id.
pub type Deed =
  | add(Text, Text?, Text)
  | rewrite(Text, List<Text>, Text)
  | move(Text, Text?)
  | ran(Text, Run)

// What a batch has done so far. Each item is a cell's id and some code.
data Progress {
  seen: List<(Text, Text)> = [],
  written: List<(Text, Text)> = [],
  brought: List<(Text, Text)> = [],
}

// Code is as in "c = a b", which defines c and reads a and b.
pub fn reads(code: Str) -> List<Text> {
  ["a", "b", "c"].filter(name => (code.cut('=').1 else "").contains(name)).map(name => Text(name))
}

fn defines(code: Str, name: Str) -> Bool { code != deleted and code.cut('=').0.contains(name) }

fn Notebook.find(self, id: Str) -> Size {
  @cells.find_where(cell => cell.id == id) else panic("no such cell")
}

pub fn Notebook.merge(edit self, batch: [Deed], author: Text) {
  var progress = Progress {}
  for deed in batch {
    match deed {
      :add(id, after, code) => @add(edit progress, id, after, code, author)
      :rewrite(id, base, code) => @rewrite(edit progress, id, base, code, author)
      :move(id, after) => @put(@cells[@find(id)], after)
      :ran(id, run) => @cells[@find(id)].runs.push(run)
    }
  }
}

fn Notebook.put(edit self, take cell: Cell, after: Text?) {
  @cells.retain(other => other.id != cell.id)
  @cells.insert(if after is some(id) { @find(id) + 1 } else { 0 }, cell)
}

fn Notebook.add(
  edit self,
  edit progress: Progress,
  id: Text,
  after: Text?,
  code: Text,
  author: Text,
) {
  if not @cells.any(cell => cell.id == id) { @put(Cell { id, codes: [], authors: Map() }, after) }
  was_deleted = @cells[@find(id)].codes == [deleted]
  is_undo = was_deleted or progress.written.has((id, deleted))
  @rewrite(edit progress, id, if is_undo { [deleted] } else { [] }, code, author)
  if was_deleted and @cells[@find(id)].codes == [code] { @put(@cells[@find(id)], after) }
}

fn Notebook.rewrite(
  edit self,
  edit progress: Progress,
  id: Text,
  base: [Text],
  code: Text,
  author: Text,
) {
  for listed in base {
    if not progress.written.has((id, listed)) { progress.seen.push((id, listed)) }
  }

  edit cell = @cells[@find(id)]
  if cell.codes.has(code) or not base.has(code) {
    cell.codes.retain(other => {
      may_replace = progress.seen.has((id, other)) or progress.brought.has((id, other))
      other == code or not (base.has(other) and may_replace)
    })
  }

  progress.written.push((id, code))
  if not cell.codes.has(code) {
    cell.codes.push(code)
    cell.authors[code] = author
    progress.brought.push((id, code))
  }
}

pub fn Notebook.source(self, at: Size, name: Str) -> Size? {
  @cells[..at].find_last_where(cell => cell.codes.any(code => defines(code, name)))
}

// The stories of what the cell would read if it ran now, or none if it can't run now.
pub fn Notebook.input_stories(self, at: Size) -> List<Text>? {
  [code] = @cells[at].codes else return none
  if code == deleted { return none }
  var stories = List<Text>()
  for name in reads(code) { stories.push((try @current(try @source(at, name))).story) }
  stories
}

pub fn Notebook.current(self, at: Size) -> Run? {
  stories = try @input_stories(at)
  @cells[at].by_preference()
    .first_where(run => run.code == @cells[at].codes[0] and run.input_stories == stories)
}

fn Cell.by_preference(self) -> List<Run> {
  var runs = @runs.reversed()
  if @pinned is some(run) { runs.insert(0, run) }
  runs
}

pub fn Notebook.shown(self, at: Size) -> Run? {
  runs = @cells[at].by_preference()
  @current(at) else runs.first()
}

pub fn Notebook.run(self, at: Size, stamp: Str) -> Run? {
  input_stories = try @input_stories(at)
  code = @cells[at].codes[0]
  Run {
    code,
    story: "{@cells[at].id} ran {code} ({input_stories.join(", ")}) {stamp}",
    input_stories,
  }
}

// Finds what to rerun by trying each cell from the top.
pub fn Notebook.rerun(self) -> List<Size> {
  var after = copy self, ran = List<Size>()
  for at in 0..@cells.size {
    if @current(at) is not none { continue }
    run = after.run(at, "rerun") else continue
    after.cells[at].runs.push(run)
    ran.push(at)
  }

  ran
}
