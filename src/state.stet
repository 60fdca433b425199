// The stored data, and the rules that it follows. Rows are kept in memory, and each change is
// synced to a log on disk before its response is sent.
import json { Json }
import server/private_rows { Private }
import server/saved_state { Tx }
import server/store
import ./cells { Cell, have_distinct_ids }
import ./receipts { Receipt }
import ./revisions { CellRevisions, NotebookRevisions, Revisions }

const max_notebooks_owned = 100
const max_team_size = 500
const max_devices = 1000

pub type Title = Text where 1 <= it.char_count() <= 200

pub data Heading { title: Title }

pub data Order { cell_ids: List<Text> }

pub type Role = owner | editor | reader
pub Role is Json

pub data RoleIndexes { member: store.Index<Text>, owner: store.Index<Text> }

pub RoleIndexes is store.Indexes<(Text, Text), Role> {
  fn add_keys(edit self, key: (Text, Text), role: Role) {
    @member.add(key.1)
    if role is :owner { @owner.add(key.1) }
  }
}

// Every key begins with a notebook's id. That id also owns each `Private` row, which can only be
// read through access.stet.
pub type State {
  pub notebooks: store.Table<Text, Private<Heading>> = store.Table(),
  pub roles: store.Table<(Text, Text), Role, store.InMemory, RoleIndexes> = store.Table(),

  // Other modules change these two through `save_cells`, which only saving.stet may call.
  pub readonly orders: store.Table<Text, Private<Order>> = store.Table(),
  pub readonly cells: store.Table<(Text, Text), Private<Cell>> = store.Table(),

  // These are apart from the cells, so that going stale doesn't write a cell's output again.
  // They're changed through `save_revisions`, and `Viewer.revisions` says what a missing row means.
  pub readonly notebook_revisions: store.Table<Text, Private<NotebookRevisions>> = store.Table(),
  pub readonly cell_revisions: store.Table<(Text, Text), Private<CellRevisions>> = store.Table(),

  // By notebook, member and device. These outlast a role, in case the member is let back in.
  pub receipts: store.Table<(Text, Text, Text), Private<Receipt>> = store.Table(),
}

pub State is store.Tables

pub const database = saved_state.Database<State>.new()

pub fn State.new() -> State { State {} }

pub fn State.role(self, notebook_id: Str, member_id: Str) -> Role? {
  @roles.get((notebook_id, member_id))
}

fn State.is_editor(self, notebook_id: Str, member_id: Str) -> Bool {
  @role(notebook_id, member_id) is some(:owner | :editor)
}

// What a claim sees of a notebook's rows. Code has to go through access.stet.
pub spec fn State.cell_ids(self, id: Str) -> [Text] {
  row = @orders.row(id) else return []
  order = row.read(private_rows.read_as(id)) else return []
  order.cell_ids
}

pub spec fn State.cell(self, id: Str, cell_id: Text) -> Cell? {
  row = @cells.row((id, cell_id)) else return none
  row.read(private_rows.read_as(id))
}

pub spec fn State.receipt(self, id: Str, member_id: Text, device: Text) -> Receipt? {
  row = @receipts.row((id, member_id, device)) else return none
  row.read(private_rows.read_as(id))
}

// No device's number has gone back since `before`, unless its notebook has been deleted.
spec fn State.keeps_used_numbers(self, before: State) -> Bool {
  every key: (Text, Text, Text) {
    if @notebooks.row(key.0) is not none and before.receipt(key.0, key.1, key.2) is some(was) {
      @receipt(key.0, key.1, key.2) is some(now) and (now == was or now.sequence > was.sequence)
    }
  }
}

// The stored notebook has just these cells, in this order.
pub spec fn State.holds(self, id: Str, cells: [Cell]) -> Bool {
  @cell_ids(id).size == cells.size and every at, cell in cells {
    @cell_ids(id)[at] == cell.id and identical(@cell(id, cell.id), some(cell))
  }
}

// Writing the cells in `changed` would be enough, since the rest are stored already.
pub spec fn State.holds_all_but(self, id: Str, cells: [Cell], changed: Set<Text>) -> Bool {
  have_distinct_ids(cells) and every cell in cells {
    changed.has(cell.id) or identical(@cell(id, cell.id), some(cell))
  }
}

// The notebook's order lists no cell twice, and each that it lists is stored under its id.
pub spec fn State.is_intact(self, id: Str) -> Bool {
  every at, cell_id in @cell_ids(id) {
    @cell(id, cell_id) is some(cell)
      and cell.id == cell_id
      and every above in 0..at { @cell_ids(id)[above] != cell_id }
  }
}

spec fn State.is_valid(self) -> Bool {
  every id: Text { @is_intact(id) }
}

pub proof fn new_state_is_valid() { claim State {}.is_valid() }

// Nothing has been written since `before` but this notebook's order, cells and revisions.
pub spec fn State.changed_only_cells_of(self, before: State, id: Str) -> Bool {
  identical(self, State {
    ..before,
    orders: @orders,
    cells: @cells,
    notebook_revisions: @notebook_revisions,
    cell_revisions: @cell_revisions,
  })
    and every key: Text {
      identical(@orders.row(key), before.orders.row(key))
        or (key == id and @orders.row(key)?.owner == id)
    }
    and every key: (Text, Text) {
      identical(@cells.row(key), before.cells.row(key))
        or (key.0 == id and @cells.row(key)?.owner == id)
    }
    and every key: Text {
      identical(@notebook_revisions.row(key), before.notebook_revisions.row(key))
        or (key == id and @notebook_revisions.row(key)?.owner == id)
    }
    and every key: (Text, Text) {
      identical(@cell_revisions.row(key), before.cell_revisions.row(key))
        or (key.0 == id and @cell_revisions.row(key)?.owner == id)
    }
}

// Saves the order of a notebook's cells, and those of them whose ids are in `changed`.
pub fn State.save_cells(edit self, id: Str, cells: [Cell], changed: Set<Text>) {
  claim @changed_only_cells_of(old self, id)
  claim identical(self, State { ..old self, orders: @orders, cells: @cells })
  claim if (old self).holds_all_but(id, cells, changed) { @holds(id, cells) and @is_intact(id) }

  order = Private(id, Order { cell_ids: cells.map(cell => cell.id) })
  if @orders.get(id) != order { @orders.put(id, order) }
  for at, cell in cells {
    invariant if (old self).holds_all_but(id, cells, changed) {
      every other, saved in cells {
        if other < at or not changed.has(saved.id) { identical(@cell(id, saved.id), some(saved)) }
      }
    }

    if changed.has(cell.id) { @cells.put((id, cell.id), Private(id, cell)) }
  }
}

// `cell_ids` are those of the cells that are now shown. Only the rows that differ are written.
pub fn State.save_revisions(edit self, id: Str, cell_ids: [Text], noted: Revisions) {
  require noted.cells.size == cell_ids.size
  claim @changed_only_cells_of(old self, id)
  claim identical(@orders, old @orders) and identical(@cells, old @cells)
  claim identical(@notebook_revisions.row(id), some(Private(id, noted.notebook)))
  claim every at, cell_id in cell_ids {
    identical(@cell_revisions.row((id, cell_id)), some(Private(id, noted.cells[at])))
      or any later in at + 1..cell_ids.size { cell_ids[later] == cell_id }
  }

  @notebook_revisions.put(id, Private(id, noted.notebook))
  for at, cell_id in cell_ids {
    row = Private(id, noted.cells[at])
    if @cell_revisions.get((id, cell_id)) != row { @cell_revisions.put((id, cell_id), row) }
  }
}

pub fn State.add_notebook(edit self, id: Str, title: Title, owner_id: Str) {
  @notebooks.insert(id, Private(id, Heading { title }))
  @roles.insert((id, owner_id), :owner)
  @notebook_revisions.insert(id, Private(id, revisions.of_new_notebook))
}

pub fn State.remove_notebook(edit self, id: Str) {
  // A new table won't compile until it's listed here.
  State {
    notebooks: _,
    roles: _,
    orders: _,
    cells: _,
    notebook_revisions: _,
    cell_revisions: _,
    receipts: _,
  } = self

  @notebooks.remove(id)
  @orders.remove(id)
  @notebook_revisions.remove(id)
  _ = @roles.remove_range(:under(id))
  _ = @cells.remove_range(:under(id))
  _ = @cell_revisions.remove_range(:under(id))
  _ = @receipts.remove_range(:under(id))
}

pub State is saved_state.Stored {
  keeps_members = true

  // This runs after every change, whichever route made it. If a rule is broken, nothing is saved.
  fn rules(before: State, after: State, edit tx: Tx) {
    // A new table won't compile until it's listed here.
    State { notebooks, roles, orders, cells, notebook_revisions, cell_revisions, receipts } = after
    user = tx.user_id

    is_filed = notebooks.all_changes(before.notebooks, (id, _, row) => (row?.owner else id) == id)
      and orders.all_changes(before.orders, (id, _, row) => (row?.owner else id) == id)
      and cells.all_changes(before.cells, ((id, _), _, row) => (row?.owner else id) == id)
      and notebook_revisions.all_changes(before.notebook_revisions, (id, _, row) => {
        (row?.owner else id) == id
      })
      and cell_revisions.all_changes(before.cell_revisions, ((id, _), _, row) => {
        (row?.owner else id) == id
      })
      and receipts.all_changes(before.receipts, ((id, _, _), _, row) => (row?.owner else id) == id)
    kept_is_filed = tx.keeps_rule("a row belongs to the notebook in its key", is_filed)
    proved require kept_is_filed

    by_editor = orders.all_changes(before.orders, (id, _, _) => before.is_editor(id, user))
      and cells.all_changes(before.cells, ((id, _), _, _) => before.is_editor(id, user))
      and notebook_revisions.all_changes(before.notebook_revisions, (id, _, _) => {
        before.is_editor(id, user) or (not before.notebooks.has(id) and after.is_editor(id, user))
      })
      and cell_revisions.all_changes(before.cell_revisions, ((id, _), _, _) => {
        before.is_editor(id, user)
      })

    kept_by_editor = tx.keeps_rule("only its editors change a notebook's cells", by_editor)
    proved require kept_by_editor

    by_owner = notebooks.all_changes(before.notebooks, (id, was, row) => {
      (was is not none and row is not none)
        or before.role(id, user) == :owner
        or (was is none and after.role(id, user) == :owner)
    })

    kept_by_owner = tx.keeps_rule("only its owner makes or deletes a notebook", by_owner)
    proved require kept_by_owner

    is_shared_by_owner = roles.all_changes(before.roles, ((id, member), was, role) => {
      before.role(id, user) == :owner
        or (member == user and role is none)
        or (member == user and was is none and not before.notebooks.has(id))
    })

    kept_is_shared_by_owner =
      tx.keeps_rule("only its owner changes a team, though anyone may leave", is_shared_by_owner)
    proved require kept_is_shared_by_owner

    owner_stays = roles.all_changes(before.roles, ((id, _), was, role) => {
      (was == :owner) == (role == :owner) or not before.notebooks.has(id) or not notebooks.has(id)
    })

    kept_owner_stays = tx.keeps_rule("a notebook keeps its one owner", owner_stays)
    proved require kept_owner_stays

    has_room =
      roles.all_changes(before.roles, ((id, _), _, _) => roles.count_under(id) <= max_team_size)
    tx.guard_rule("a team's size is limited", has_room, message: "The team is too large.")

    has_few_devices = receipts.all_changes(before.receipts, ((id, member, _), _, _) => {
      receipts.count_under((id, member)) <= max_devices
    })

    tx.guard_rule(
      "an editor's devices are limited",
      has_few_devices,
      message: "You have synced this notebook from too many devices.",
    )

    owned = roles.count_by(it => it.owner, user)
    tx.guard_rule(
      "a member owns a limited number of notebooks",
      owned <= max_notebooks_owned,
      message: "You own too many notebooks.",
    )

    // These are proved for every change, and never run. The claims in saving.stet rest on them.
    if not tx.skips_proof {
      proved require if before.is_valid() { after.is_valid() }
      proved require after.keeps_used_numbers(before)
    }
  }
}
