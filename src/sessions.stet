// What a client has between its BEGIN and its COMMIT or ABORT.
import cores
import ./border_edits { BorderEdit }
import ./drafts { Draft }
import ./memory
import ./names { Name }
import ./owed { Owed }
import ./previews { Kind, Move, Preview }
import ./protocol { DraftEdit }
import ./queries
import ./refusal { Refusal }
import ./shapes { Ring, Shape }
import ./state { change, database }
import ./work { stoppable }

pub type Session {
  pub readonly draft: Draft,
  pub readonly preview: Frozen<Preview>? = none,  // always of the draft as it is now
  pub owed: Owed = Owed.new(),
}

pub fn Session.begin() -> Session { Session { draft: Draft(database.state().zones.revision) } }

// This is the only way to change the draft, so a preview can't outlast the draft that it's of.
pub fn Session.edit_draft(edit self, draft_edit: DraftEdit) {
  match draft_edit {
    :draw(name, outline, holes) => @draw(name, outline, holes)
    :drop(name) => @drop(name)
    :border(border_edit) => @edit_borders(border_edit)
  }

  @preview = none
}

fn Session.draw(edit self, name: Name, outline: Ring, holes: [Ring]) {
  memory.check_room_for_session()
  shape = compute(() => Frozen.of(Shape(outline, holes)))
  @draft.draw(name, shape, is_on_map: database.state().zones.has(name))
  @owed.settle(:zone(name))
}

fn Session.drop(edit self, name: Name) {
  @draft.drop(name, is_on_map: database.state().zones.has(name))
  @owed.settle(:zone(name))
}

fn Session.edit_borders(edit self, border_edit: BorderEdit) {
  latest = database.state()
  edited = compute(() => border_edit.apply(latest.zones, @draft))
  memory.check_room_for_session()
  @draft = edited
}

pub fn Session.show_shape(self, name: Name) -> Text {
  shape = database.state().zones.shape_in(@draft, name) else fail Refusal.missing
  stoppable(() => "OK {shape}")
}

pub fn Session.make_preview(edit self) -> Text {
  memory.check_room_for_session()
  latest = database.state()
  preview = compute(() => Frozen.of(latest.preview(@draft)))
  @preview = preview
  counts = Kind.all.map(kind => "{kind.name} {preview.count(kind)}")
  "OK {preview.moves.size} {counts.join(" ")}"
}

pub fn Session.show_page(self, offset: Size, count: Size) -> Text {
  preview = @last_preview()
  stoppable(() => queries.listing(preview.page(offset, count).map(move => describe(move))))
}

// Once this succeeds, the session is over.
pub fn Session.commit(self, as_previewed: Bool) {
  shown = if as_previewed { some(@last_preview()) } else { none }
  @owed.check_none()
  change(:commit(@draft, shown))
}

fn Session.last_preview(self) -> Frozen<Preview> { @preview else fail Refusal.no_preview }

fn describe(move: Move) -> Text {
  zones = "{names.or_dash(move.from)} {names.or_dash(move.to)}"
  "{move.kind().name} {move.address.name} {move.address.point} {zones}"
}

// Does long work without holding up the other connections.
fn compute<T: Copy + Owned>(work: pure fn() -> T fails Refusal) -> T {
  stoppable(() => cores.compute(work) else fail Refusal.unavailable)
}
