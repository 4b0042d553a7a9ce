// Takes generated steps with one core, on the server and on a plain model of who may have it, and
// compares them after each. The model calls none of the app's code.
import calls { ExportCall }
import server/scenarios { kill, move_clock, start }
import ./account { signed_in }
import ./cores
import ./group { add_core, deleting }
import ./handover
import ./history
import ./main { play }
import ./people { id_of, invited }

with scenarios

// Cy is a curator. The admin disables and enables the others.
type Person = ann | bo | cy | admin

table Pause   | hours: Int {
  an_hour     | 1
  a_week      | 168
  nearly_long | 335
  long        | 336
}

type Step =
  | disable_owner
  | set_disabled(Person, Bool)
  | pass(Pause)
  | hand_over(by: Person, to: Person)
  | delete(by: Person)
  | restart

type Steps = List<Step> where 25 <= it.size <= 35

data Model {
  hours_disabled: List<Int?> = [none, none, none, none],  // For each person.
  owner: Person = :ann,
  was_taken: Bool = false,
  entry_count: Int = 1,
}

fn Model.is_active(self, person: Person) -> Bool { @hours_disabled[Int(person)] is none }

fn user_id(person: Person) -> Text { id_of(signed_in("admin"), person.name) }

// People sign in afresh, since a session ends with time, and when they're disabled.
fn is_saved(person: Person, call: ExportCall<()>) -> Bool {
  status = signed_in(person.name).post_call(call).status()
  expect status < 500
  status < 300
}

fn set_disabled(edit model: Model, person: Person, is_disabled: Bool) {
  if person is :admin { return }
  expect is_saved(:admin, Server.people.set_disabled(user_id(person), is_disabled))
  edit hours = model.hours_disabled[Int(person)]
  if not is_disabled { hours = none } else if hours is none { hours = 0 }
}

fn hand_over(edit model: Model, core_id: Str, by: Person, to: Person) {
  has_waited = model.hours_disabled[Int(model.owner)] is some(hours) and hours >= 14 * 24
  is_allowed = (by == model.owner or (by is :cy | :admin and has_waited))
    and to != model.owner
    and model.is_active(to)
  expect is_saved(by, Server.handover.hand_over(core_id, user_id(to))) == is_allowed
  if not is_allowed { return }
  if by != model.owner { model.was_taken = true }
  model.owner = to
  model.entry_count += 1
}

// Whoever deletes the core adds another, for the steps that follow.
fn delete(edit model: Model, edit core_id: Text, by: Person) {
  is_allowed = by == model.owner and not model.was_taken
  expect is_saved(by, deleting(signed_in("admin"), core_id)) == is_allowed
  if not is_allowed { return }
  core_id = add_core(signed_in(by.name), "Lake", [])
  model.entry_count = 1
}

fn take_step(edit model: Model, edit core_id: Text, step: Step) {
  match step {
    :disable_owner => set_disabled(edit model, copy model.owner, true)
    :set_disabled(person, is_disabled) => set_disabled(edit model, person, is_disabled)
    :pass(pause) => {
      move_clock(1h * pause.hours)
      model.hours_disabled = model.hours_disabled.map(it => it.map(hours => hours + pause.hours))
    }
    :hand_over(by, to) => if model.is_active(by) { hand_over(edit model, core_id, by, to) }
    :delete(by) => if model.is_active(by) { delete(edit model, edit core_id, by) }
    :restart => {
      kill()
      start([])
    }
  }
}

test "the server agrees with a plain model of who may have a core" (steps: Steps) {
  set_time_limit(2m)
  play(() => {
    ((ann, _), _, _) = (invited("ann"), invited("bo"), invited("cy", :curator))
    var model = Model {}, core_id = add_core(ann, "Lake", [])
    for step in steps {
      take_step(edit model, edit core_id, step)
      admin = signed_in("admin")
      expect admin.send(Server.cores.one(core_id)).core.owner.lower_ascii() == model.owner.name
      expect admin.send(Server.history.of_core(core_id)).size == model.entry_count
    }
  })
}
