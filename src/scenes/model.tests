// Runs the same actions on the server and on a model, which has to stay apart from the code.
//
// The model works as a real router might: a trial overwrites the tree, and a backup is put back
// later. It tells a stale draft by what has happened since the draft began, and not by any number.
import server/scenarios { close, wait }
import /src/samples
import ./helpers/client { listing, outcome, run }
import ./helpers/restarts { restart }
import ./helpers/routers { declare, with_routed_home }

with scenarios

type Person = ann | bob

// The model counts time in waits of 30 seconds. All of a test's requests take less than one.
type Waits = Int where 1 <= it <= 2

type Action =
  | add_bridge(Person)
  | toggle_spare(Person)
  | cut_lan(Person)
  | drop_route(Person)
  | drop_pool(Person)
  | discard(Person)
  | update(Person)
  | recover(Person)
  | commit(Person)
  | trial(Person)
  | extend(Person, waits: Waits)
  | confirm(Person)
  | revert(Person)
  | hang_up(Person)
  | wait_out
  | lose_power

type Actions = List<Action> where it.size <= 14

// A tree is the commands that make it out of the routed home.
data Version { number: Int, commands: List<Text> }

// What the trial that's running means to a draft.
type Tie =
  | unrelated  // It's stale if the trial is confirmed.
  | copied     // It's stale if the trial is reverted.
  | own

data Draft { commands: List<Text>, start: List<Text>, tie: Tie, is_stale: Bool = false }

type Model {
  running: Version = Version { number: 1, commands: [] },
  backup: Version? = none,
  waits_left: Int = 0,  // until the backup is put back
  last_number: Int = 1,
  reverted: (Int, Draft)? = none,  // its number, and what recovering it gives
  drafts: Map<Person, Draft> = Map(),
}

const sessions: [Str] = ["ann", "bob", "reader"]
const spare = "set bridge spare"
const cut_lan = "set bridge lan disabled"
const drop_route = "delete route 0.0.0.0/0"
const drop_pool = "delete pool guests"

fn Model.draft(self, person: Person) -> Draft {
  tie: Tie = if @backup is none { :unrelated } else { :copied }
  @drafts.get(person) else Draft { commands: @running.commands, start: @running.commands, tie }
}

fn Model.set(edit self, person: Person, command: Text) {
  var draft = @draft(person)
  is_gone = command.starts_with("delete") and draft.commands.has(command)
  expect outcome(person.name, command) == if is_gone { "missing" } else { "OK" }
  if is_gone { return }

  draft.commands.push_unique(command)
  @drafts[person] = draft
}

// This is the one edit that can be taken back, so it shows which tree a draft started from.
fn Model.toggle_spare(edit self, person: Person) {
  var draft = @draft(person)
  if not draft.commands.has(spare) { return @set(person, spare) }
  run(person.name, ["delete bridge spare"])
  draft.commands.retain(command => command != spare)
  @drafts[person] = draft
}

// Each command is an item that's either there or not, so two changes never conflict.
fn Model.update(edit self, person: Person) -> Text {
  if @backup is not none { return "trial_pending" }
  mine = @draft(person)
  var commands =
    @running.commands.filter(command => mine.commands.has(command) or not mine.start.has(command))
  for command in mine.commands {
    if not mine.start.has(command) { commands.push_unique(command) }
  }

  @drafts[person] = Draft { commands, start: @running.commands, tie: :unrelated }
  if commands.sorted() == @running.commands.sorted() { @drafts.swap_remove(person) }
  "OK"
}

// Asks for the revision that was reverted, or else for the latest one.
fn Model.recover(edit self, person: Person) {
  answer = outcome(person.name, "recover {@reverted?.0 else @last_number}")
  if @reverted is some((_, draft)) {
    expect answer == if @drafts.has(person) { "has_edits" } else { "OK" }
    _ = @drafts.get_or_insert(person, draft)
  } else {
    expect answer == "not_kept"
  }
}

// Returns why only a trial can run `draft`. The operator is on the LAN, and while that's cut, the
// default route matches their address. The uplink always reaches someone.
fn Model.lockout(self, draft: Draft) -> Text? {
  is_lan_cut = @running.commands.has(cut_lan)
  if is_lan_cut and @running.commands.has(drop_route) { return "not_reached" }
  harmful: List<Text> = if is_lan_cut { [drop_route] } else { [cut_lan, drop_pool] }
  changes = draft.commands.filter(command => not @running.commands.has(command))
  if changes.any(command => harmful.has(command)) { "needs_trial" } else { none }
}

// Returns what a commit or a trial should be answered.
fn Model.accept(edit self, person: Person, is_trial: Bool) -> Text {
  draft = @draft(person)
  if @backup is not none { return "trial_pending" }
  if draft.is_stale { return "stale" }
  if not is_trial and @lockout(draft) is some(reason) { return reason }

  @last_number += 1
  if is_trial {
    @backup = @running
    @waits_left = 1
    @reverted = none
    if edit @drafts.get(person) is some(tried) { tried.tie = :own }
  } else {
    @drafts.swap_remove(person)
    @outdate(:unrelated)
    if edit @reverted is some(reverted) { reverted.1.is_stale = true }
  }

  @running = Version { number: @last_number, commands: draft.commands }
  "OK"
}

fn Model.outdate(edit self, losers: Tie) {
  for _, edit draft in @drafts {
    if draft.tie == losers { draft.is_stale = true }
    draft.tie = :unrelated
  }
}

fn Model.restore(edit self) {
  backup = @backup.take() else return
  draft = Draft { commands: @running.commands, start: backup.commands, tie: :unrelated }
  @reverted = (@running.number, draft)
  @running = backup
  @outdate(:copied)
}

// Returns the first three words of each line.
fn Model.status(self) -> List<Text> {
  if @backup is some(backup) {
    return ["confirmed revision {backup.number}", "trial revision {@running.number}"]
  }

  var lines: List<Text> = ["confirmed revision {@running.number}"]
  if @reverted is some((number, _)) { lines.push("reverted revision {number}") }
  lines
}

fn Model.act(edit self, action: Action, turn: Int) {
  ending = if @backup is none { "no_trial" } else { "OK" }
  match action {
    :add_bridge(person) => @set(person, "set bridge b{turn}")
    :toggle_spare(person) => @toggle_spare(person)
    :cut_lan(person) => @set(person, cut_lan)
    :drop_route(person) => @set(person, drop_route)
    :drop_pool(person) => @set(person, drop_pool)
    :discard(person) => {
      run(person.name, ["discard"])
      @drafts.swap_remove(person)
    }
    :update(person) => expect outcome(person.name, "update") == @update(person)
    :recover(person) => @recover(person)
    :commit(person) => {
      run(person.name, [declare])
      expect outcome(person.name, "commit") == @accept(person, is_trial: false)
    }
    :trial(person) => expect outcome(person.name, "trial 30") == @accept(person, is_trial: true)
    :extend(person, waits) => {
      expect outcome(person.name, "extend {@last_number} {30 * waits}") == ending
      @waits_left = max(@waits_left, waits)
    }
    :confirm(person) => {
      expect outcome(person.name, "confirm {@last_number}") == ending
      if @backup.take() is none { return }
      for _, edit draft in @drafts {
        if draft.tie is :own { draft.start = @running.commands }
      }

      @outdate(:unrelated)
      if @draft(person).commands.sorted() == @running.commands.sorted() {
        @drafts.swap_remove(person)
      }
    }
    :revert(person) => {
      expect outcome(person.name, "revert {@last_number}") == ending
      @restore()
    }
    :hang_up(person) => {
      close(person.name)
      @drafts.swap_remove(person)
    }
    :wait_out => {
      wait(30s)
      @waits_left -= 1
      if @waits_left == 0 { @restore() }
    }
    :lose_power => {
      restart(:lose_power, reconnect: sessions)
      @drafts.clear()
      @restore()
    }
  }
}

fn expect_agreement(actions: [Action]) {
  with_routed_home(() => {
    for session in sessions { run(session, ["status"]) }  // This opens its connection.
    var model = Model {}
    for turn, action in actions {
      model.act(action, turn)
      expect listing("reader", "show running") == samples.home(model.running.commands).lines()
      expect listing("reader", "status").map(line => line.words().list()[..3].join(" "))
        == model.status()
      for person in Person.all {
        expect listing(person.name, "show") == samples.home(model.draft(person).commands).lines()
      }
    }
  })
}

test "the server agrees with a router that keeps a backup" (actions: Actions) {
  expect_agreement(actions)
}

// Drawn actions seldom line up like this.
test "the model agrees whenever a draft began, and however another's trial ended" {
  var actions: List<Action> = [:add_bridge(:bob), :trial(:bob)]
  actions.push(
    each(Action.confirm(:ann), Action.confirm(:bob), Action.revert(:bob), Action.wait_out)
  )
  actions.insert(each(0..=3), :add_bridge(:ann))
  if each(false, true) {
    actions.append([:add_bridge(:bob), :trial(:bob), :confirm(:bob)])
  }

  if each(false, true) { actions.push(:add_bridge(:ann)) }
  expect_agreement(actions + [each(Action.commit(:ann), Action.trial(:ann)), :commit(:bob)])
}

test "the model agrees whenever a session's first edit came, and however its own trial ended" {
  ending = each(Action.confirm(:ann), Action.confirm(:bob), Action.revert(:ann), Action.wait_out)
  var actions: List<Action> = [:trial(:ann), ending, :add_bridge(:bob), :commit(:bob)]
  actions.insert(each(0..=4), :add_bridge(:ann))
  expect_agreement(actions + [Action.commit(:ann)])
}

test "the model agrees on what an update keeps, however two trials in a row ended" {
  var actions: List<Action> = [:toggle_spare(:ann), :trial(:ann)]
  actions.push(each(Action.confirm(:bob), Action.wait_out))
  second = each(Person.all)
  actions.append([:toggle_spare(second), :trial(second)])
  actions.push(each(Action.confirm(:bob), Action.revert(:bob)))
  actions.insert(each(2, 5), :add_bridge(each(Person.all)))
  expect_agreement(actions + [Action.update(:ann), :commit(:ann), :update(:bob), :commit(:bob)])
}

test "the model agrees on what's recovered, whenever a commit or a power failure came" {
  var actions: List<Action> = [:toggle_spare(:ann), :trial(:ann), :add_bridge(:ann)]
  actions.append([each(Action.revert(:bob), Action.wait_out, Action.lose_power), :recover(:bob)])
  at = each(4, 5)
  actions.insert(at, :commit(:ann))
  if each(false, true) { actions.insert(at + 1, :lose_power) }
  expect_agreement(actions + [Action.trial(:bob), :update(:bob), :trial(:bob), :recover(:ann)])
}

test "the model agrees on how long an extended trial lasts, and on the trial after it" {
  var actions: List<Action> = [:add_bridge(:bob), :trial(:bob), :extend(:ann, 2)]
  if each(false, true) { actions.push(:wait_out) }
  actions.append([:add_bridge(:bob), :extend(:bob, each(1, 2)), :wait_out])
  actions.push(each(Action.confirm(:ann), Action.revert(:ann), Action.wait_out, Action.lose_power))
  expect_agreement(actions + [Action.recover(:ann), :trial(:bob), :wait_out, :commit(:ann)])
}

test "the model agrees on which commits are lockouts, whatever an earlier trial took away" {
  losses = [Action.cut_lan(:bob), Action.drop_route(:bob), Action.drop_pool(:bob)]
  var actions = losses.filter(_ => each(false, true))
  actions.append([:trial(:bob), each(Action.confirm(:bob), Action.wait_out)])
  actions.push(
    each(
      Action.add_bridge(:ann),
      Action.cut_lan(:ann),
      Action.drop_route(:ann),
      Action.drop_pool(:ann),
    )
  )
  expect_agreement(actions + [Action.commit(:ann), :trial(:ann)])
}
