// The draft that's being edited, and the maker's moves. The draft lives in the page's address, so a
// reload keeps it and Back returns to it.
import browser
import router
import extra/undo
import ./address
import ./draft { Draft }
import ./edits { Edit, edited, split_between }
import ./judge
import ./limits { Refusal }
import ./plan
import ./point { Point }
import ./scene
import ./sketch { Sketch }
import ./walls { Name, Wall }

pub table Tool | label: Str {
  air          | "Air"
  split        | "Split"
  remove       | "Remove"
  goal         | "Goal"
}

pub type Outlet = link | play
pub type Notice = refused(Refusal) | copied | not_copied | no_par(Outlet)

// It's none outside the workshop.
pub live draft: Draft? = if address.requested is :workshop(draft) { draft } else { none }

pub var tool = Tool.air
pub var notice: Notice? = none

// How many edits have been refused so far, by which a button can tell that there's been another.
pub var refusals = 0

// The bubble whose air is being set. An edit may do away with the one that was chosen.
var chosen: Name = 'A'

pub live bubble: Name = if @draft is some(draft) and not draft.foam.air.has(@chosen) {
  draft.cells[0].name
} else {
  @chosen
}

// The side that's pointed at, where the mouse is if that's pointing, and where a split begins.
pub var aim: Wall? = none
pub var mouse: Point? = none
pub var first_side: Wall? = none

pub live sides_on_offer: List<Wall> = if @draft is some(draft) {
  draft.foam.walls.filter(wall => is_on_offer(wall))
} else {
  []
}

// The drafts that led to `latest`, which is the last one that was shown.
var history = undo.History<Draft>.new(max_steps: 1_000_000)
var latest: Draft? = none

pub live can_undo = @history.can_undo()
pub live can_share = judge.verdict is some(:par(_, _, _))

// The maker sees the very foam that's judged and shared.
tested claim if @draft is some(draft) { scene.drawing.foam == draft.foam }

task follow_address {
  restart on @draft

  current = @draft else return

  // Only an edit replaces the address.
  if router.arrival == :replaced {
    if scene.drawing.foam != current.foam { scene.show(scene.drawing.redrawn(current.foam)) }
  } else {
    if @latest != current { @history.clear() }
    scene.show(Sketch.made(current.foam))
  }

  @latest = current
  let_go()
}

fn is_on_offer(wall: Wall) -> Bool {
  match @tool {
    :split => split_between(@first_side else return true, wall) is not none
    :remove => wall.is_film()
    :air | :goal => false
  }
}

pub fn open(first: Draft) {
  if @draft is not none { return }
  @history.clear()
  @tool = :air
  @chosen = 'A'
  router.push(address.of_workshop(first))
}

pub fn apply(change: Edit) {
  before = @draft else return
  after = edited(before, change) catch reason {
    refuse(reason)
    return
  }

  @notice = none
  if after == before { return }
  @history.record(before)
  router.replace(address.of_workshop(after))
}

pub fn refuse(reason: Refusal) {
  @notice = :refused(reason)
  @refusals += 1
  share.stop()
}

pub fn take_back() {
  var earlier = copy @draft else return
  if @history.undo(edit earlier) { router.replace(address.of_workshop(earlier)) }
}

pub fn pick_up(next: Tool) {
  @tool = next
  @aim = none
  @first_side = none
}

pub fn let_go() {
  @aim = none
  @mouse = none
  @first_side = none
  @notice = none
}

pub fn aim_at(side: Wall?, mouse_at: Point? = none) {
  @aim = side
  @mouse = mouse_at
}

pub fn choose_side(side: Wall) {
  if @tool == :remove {
    apply(:remove(side.left, plan.across(side, side.left)))
  } else if @first_side is some(first) {
    if side == first { return let_go() }
    change = split_between(first, side) else return refuse(:no_such_part)
    @first_side = none
    apply(change)
  } else {
    @first_side = side
    @notice = none
  }
}

pub fn choose_bubble(name: Name) {
  pick_up(:air)
  @chosen = name
}

pub fn add_air(puffs: Int) {
  current = @draft else return
  pick_up(:air)
  apply(:set_air(@bubble, current.foam.air_in(@bubble) + puffs))
}

// The click may have ended some typing, so this waits for the edited draft's verdict. A refusal
// stops it, so that the reason isn't hidden.
pub action share(outlet: Outlet) {
  restart if running

  current = @draft else return
  await until @draft != current or judge.verdict is not none
  if @draft != current { return }
  if not @can_share {
    @notice = :no_par(outlet)
    return
  }

  match outlet {
    :play => router.push(address.of_made(current))
    :link => await copy_link(current)
  }
}

fn copy_link(current: Draft) {
  is_copied =
    await Clipboard.write("{window.origin}{window.location.pathname}{address.of_made(current)}")
  if @draft == current {
    @notice = if is_copied { :copied } else { :not_copied }
  }
}

// Typing begins another edit, so the draft that was to be shared is no longer what's shown.
pub fn hear_typing() { share.stop() }

// The browser may keep a page that's left for another site, and wake it at Back.
task hear_leaving {
  loop {
    await Window.wait_for(["pagehide"])
    share.stop()
  }
}
