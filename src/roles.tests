// Plays generated steps by admins on the server and on a plain model of NOTES.md, and compares
// everyone's role after each.
import server/scenarios { Checkpoint, anonymous, checkpoint, wait }
import ./helpers {
  choose_password, create_list, house_rules, id_of, invited, inviting, play, signed_in, withdrawing,
}
import ./people
import ./reset

// The first two start as admins, and the others have no account.
const names: [Str; 4] = ["admin", "al", "di", "ed"]

type Person = Int where 0 <= it < 4
type Action = invite(Role) | invite_to_pair | set_role(Role) | disable | enable | delete | accept

// `actor` picks one of those who are admins by then.
data Step { actor: Person, action: Action, person: Person }

type Steps = List<Step> where it.size <= 10

data Account { role: Role, has_password: Bool, is_disabled: Bool = false, set_by: Person? = none }

data Model { accounts: List<Account?> }

fn Model.is_admin(self, person: Person) -> Bool {
  @accounts[person] is some(it) and it.role is :admin and it.has_password and not it.is_disabled
}

fn Model.pick_admin(self, pick: Person) -> Person {
  admins = [0, 1, 2, 3].filter(person => @is_admin(person))
  admins[pick % admins.size]
}

// Returns whether the step is allowed.
fn Model.play(edit self, actor: Person, action: Action, person: Person) -> Bool {
  if actor == person { return false }
  if @accounts[person] is none and action is not :invite(_) | :invite_to_pair { return false }
  was_admin = @is_admin(person)
  var account = @accounts[person] else Account { role: :member, has_password: false }
  match action {
    :invite(role) => {
      if account.has_password or account.is_disabled { return false }
      account = Account { ..account, role, set_by: actor }
    }
    :invite_to_pair => if account.is_disabled { return false }
    :set_role(role) => account = Account { ..account, role, set_by: actor }
    :disable => account.is_disabled = true
    :enable => account.is_disabled = false
    :delete => if account.has_password { return false }
    :accept => {
      if account.has_password or account.is_disabled { return false }
      account.has_password = true
    }
  }

  @accounts[person] = if action is :delete { none } else { some(account) }
  if was_admin and not @is_admin(person) {
    for edit other in @accounts {
      if edit other is some(it) and it.set_by == person and not it.has_password {
        it.role = :member
      }
    }
  }

  true
}

// Fails if the server refuses the step.
fn send(actor: Person, action: Action, person: Person, since: Checkpoint) {
  (admin, name) = (signed_in(names[actor]), names[person])
  match action {
    :invite(role) => admin.send(Server.people.invite(name, "{name}@example.com", role))
    :invite_to_pair => {
      list_id = create_list(admin, house_rules())
      admin.send(withdrawing(admin, list_id, admin.send(inviting(list_id, name, "zoe"))))
    }
    :set_role(role) => admin.send(Server.people.set_role(id_of(admin, name), role))
    :disable => admin.send(Server.people.set_disabled(id_of(admin, name), true))
    :enable => admin.send(Server.people.set_disabled(id_of(admin, name), false))
    :delete => admin.send(Server.people.withdraw(id_of(admin, name)))
    :accept => {
      wait(11m)
      anonymous().send(Server.reset.send_link("{name}@example.com"))
      wait(1m)
      choose_password(name, since)
    }
  }
}

fn play_both(edit model: Model, actor: Person, action: Action, person: Person, since: Checkpoint) {
  if not model.play(actor, action, person) { return }
  send(actor, action, person, since)

  everyone = signed_in(names[actor]).send(Server.people.list())
  for i, name in names {
    shown = everyone.first_where(it => it.email == "{name}@example.com")
    expect shown?.role == model.accounts[i]?.role
  }
}

// Random steps alone would seldom remove an admin who had given a role. So each of the first two
// gives one at the start, and at the end one admin removes the others.
test "everyone has the role that a plain model gives them" (
  first_roles: [Role; 2],
  steps: Steps,
  last_admin: Person,
  is_by_disabling: Bool,
) with scenarios {
  set_time_limit(5m)
  play(() => {
    (_, since) = (invited("al", :admin), checkpoint())
    founder = Account { role: :admin, has_password: true }
    var model = Model { accounts: [founder, founder, none, none] }
    for actor, role in first_roles {
      play_both(edit model, actor, :invite(role), actor + 2, since)
    }

    for step in steps {
      play_both(edit model, model.pick_admin(step.actor), step.action, step.person, since)
    }

    survivor = model.pick_admin(last_admin)
    removal: Action = if is_by_disabling { :disable } else { :set_role(:facilitator) }
    for person in 0..4 {
      if model.is_admin(person) { play_both(edit model, survivor, removal, person, since) }
    }
  })
}
