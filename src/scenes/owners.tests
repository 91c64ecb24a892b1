// Who owns the cellar after a start.
import server/scenarios { TestClient, anonymous, as_user, kill, power_loss, start }
import /src/main { with_earlier_release, with_server }
import ./helpers/cellars { add_wine, open_loire }
import ./helpers/people { hire, log_in, try_login }

with scenarios

fn start_as(name: Str) {
  start(["OWNER_NAME={name}", "OWNER_PASSWORD={name} password"])
}

// The status of a request that only the owner may make.
fn change_field(client: TestClient) -> Int { client.put("/fields/region", `{}`).status() }

fn dismiss_first(owner: TestClient) {
  expect owner.delete("/staff/{owner.get("/staff").text_at("staff.0.id")}").status() == 204
}

test "a new owner replaces the old one, and no later start undoes that" {
  with_server(() => {
    odile = log_in("odile")
    luc = hire(odile, "luc")

    start_as("marc")
    expect odile.get("/wines").status() == 401 and try_login("odile").status() == 401
    marc = log_in("marc")
    expect change_field(marc) == 200 and luc.get("/wines").status() == 200

    for (name, password) in [
      ("odile", "odile password"),
      ("luc", "luc password"),
      ("anne", "x"),
      ("", ""),
    ] {
      start(["OWNER_NAME={name}", "OWNER_PASSWORD={password}"])
      expect change_field(marc) == 200 and change_field(luc) == 403
      expect try_login("odile").status() == 401
    }
  })
}

test "a start with the owner's name and another password changes neither her password nor her token" {
  with_server(() => {
    odile = open_loire().owner
    start(["OWNER_NAME=odile", "OWNER_PASSWORD=another long password"])

    login = anonymous().post("/login", `{"name":"odile","password":"another long password"}`)
    expect login.status() == 401 and try_login("odile").status() == 200
    expect odile.get("/wines").status() == 200
  })
}

test "a replaced owner doesn't come back under another spelling of their name" {
  spelling = each("élise", "E\u{301}lise", "ÉLISE")
  with_server(() => {
    start_as("Élise")
    start_as("marc")
    marc = log_in("marc")

    start_as(spelling)
    expect try_login(spelling).status() == 401 and change_field(marc) == 200
  })
}

test "a name that was refused as a staff member's can be the owner's once they're removed" {
  with_server(() => {
    odile = log_in("odile")
    _ = hire(odile, "luc")
    as_luc: List<Text> = ["OWNER_NAME=luc", "OWNER_PASSWORD=other password"]
    start(as_luc)
    dismiss_first(odile)

    start(as_luc)
    login = anonymous().post("/login", `{"name":"luc","password":"other password"}`)
    expect login.status() == 200
    luc = as_user("luc").with_login(login)
    expect change_field(luc) == 200
    expect change_field(odile) == 401 and try_login("odile").status() == 401

    start_as("odile")
    expect change_field(luc) == 200 and try_login("odile").status() == 401
  })
}

test "of two owners that an earlier release saved, only the named one is left" {
  with_earlier_release(() => {
    start_as("odile")
    start_as("marc")
    (odile, marc) = (log_in("odile"), log_in("marc"))
    expect change_field(odile) == 200

    start(["RELEASE=this"])
    expect change_field(odile) == 401 and change_field(marc) == 200
  })
}

// Whom OWNER_NAME names. Odile is the first owner, and Luc is on her staff.
table Named | login: Str {
  odile     | "odile"
  marc      | "marc"
  anne      | "anne@example.com"
  luc       | "luc"
  nobody    | ""
}

type GivenPassword = valid | too_short | unset
data Start { named: Named, in_capitals: Bool, password: GivenPassword }
type Starts = List<Start> where it.size <= 3

fn Start.settings(self) -> List<Text> {
  name: Text = if @in_capitals { @named.login.upper_ascii() } else { @named.login }
  password: Text = match @password {
    :valid => "{@named.login} password"
    :too_short => "x"
    :unset => ""
  }

  ["OWNER_NAME={name}", "OWNER_PASSWORD={password}"]
}

test "after any starts there's an owner, those who were replaced can do nothing, and staff go on" (
  earlier: Starts,
  later: [Start; 5],
) {
  set_time_limit(5m)
  with_earlier_release(() => {
    start_as("odile")
    var clients: List<(Named, TestClient)> = [(:odile, log_in("odile"))]
    var owners: List<Named> = [:odile]
    luc = hire(clients[0].1, "luc")
    wine = add_wine(luc, "Fixin")

    for at, next in earlier + later {
      is_earlier = at < earlier.size
      power_loss()
      start(next.settings() + [if is_earlier { "RELEASE=earlier" } else { "RELEASE=this" }])

      is_new = next.named is not :luc | :nobody and clients.all(((who, _)) => who != next.named)
      if is_new and next.password is :valid {
        owners.push(next.named)
        clients.push((next.named, log_in(next.named.login)))
      }

      if owners.has(next.named) and not is_earlier { owners = [next.named] }

      expect clients.any(((_, client)) => change_field(client) == 200)
      for (who, client) in clients {
        status = if owners.has(who) { 200 } else { 401 }
        expect change_field(client) == status and try_login(who.login).status() == status
      }

      expect luc.get("/wines/{wine}").status() == 200 and change_field(luc) == 403
    }
  })
}

type Obstacle = on_the_staff | stray_space | short_password | no_password | full_disk

// Starts with that name for the owner, while something keeps their account from being made.
fn start_in_vain(owner: TestClient, name: Str, spelling: Str, obstacle: Obstacle) {
  match obstacle {
    :on_the_staff => {
      employee = hire(owner, name)
      start_as(spelling)
      start_as("{spelling} ")
      expect change_field(employee) == 403
      dismiss_first(owner)
    }
    :stray_space => start_as("{spelling} ")
    :short_password => start(["OWNER_NAME={spelling}", "OWNER_PASSWORD=x"])
    :no_password => start(["OWNER_NAME={spelling}", "OWNER_PASSWORD="])
    :full_disk => {
      kill()
      scenarios.set_disk_fault(:full)
      start_as(spelling)
      scenarios.set_disk_fault(:ok)
    }
  }

  expect owner.get("/staff").int_at("staff.size") == 0
}

test "starts that change no account don't use up their name, whatever stopped them" {
  (name, spelling) =
    each(("luc", "LUC"), ("Élise", "e\u{301}lise"), ("anne@example.com", "Anne@Example.com"))
  obstacles = [each(Obstacle.all), each(Obstacle.all)]
  with_server(() => {
    owner = log_in("odile")
    for obstacle in obstacles { start_in_vain(owner, name, spelling, obstacle) }

    start_as(spelling)
    expect change_field(owner) == 401 and change_field(log_in(spelling)) == 200
  })
}

test "whatever fails during a start, the old owner is gone before a request is answered" {
  with_server(() => {
    first = log_in("odile")
    simulate(() => start_as("marc"))

    // A failure may have kept Marc's account from being made.
    is_replaced = try_login("marc").status() == 200
    expect change_field(first) == if is_replaced { 401 } else { 200 }

    start([])
    expect change_field(first) == 401 and change_field(log_in("marc")) == 200
  })
}

test "a start that replaces nobody needs no room on the disk" {
  names: List<Text> = ["odile", "luc", "marc", ""]
  starts = [each(names), each(names)]
  with_server(() => {
    owner = log_in("odile")
    _ = hire(owner, "luc")
    for name in starts {
      kill()
      scenarios.set_disk_fault(:full)
      start_as(name)
      expect owner.get("/wines").status() == 200
    }
  })
}
