// A person's limit, and the − and + buttons that set it.
import test_server { NetworkMode }
import test_tabs { BrowserTab, css, open_blank_tab, open_tab, role, wait }
import server/scenarios
import ../share/limits { Limit }
import ./account { joined, sign_in_by_form, signed_in }
import ./company { Company, everyone }
import ./main { play }
import ./people { invited }
import ./preferences

const lower: Str = "Lower my limit"
const raise: Str = "Raise my limit"

fn shown_limit(tab: BrowserTab) -> Text { tab.texts(css(".limit output")).join("") }

fn Company.limit_of(self, name: Str) -> Int { @of(name).send(Server.preferences.mine()).limit }

fn open_on_phone(name: Str) -> BrowserTab {
  tab = open_blank_tab(browser: "phone")
  tab.add_touch_screen()
  tab.visit("/")
  sign_in_by_form(tab, name, "a-password")
  tab
}

test "a limit starts at 3 however someone joins, and at 0 for the first admin" with scenarios {
  play(() => {
    people = [joined("ann"), invited("bo").0, signed_in("admin")]
    expect people.map(person => Int(person.send(Server.preferences.mine()).limit)) == [3, 3, 0]
  })
}

test "a helper sets their limit, from 0 to 20" with scenarios, test_tabs {
  play(() => {
    ann = joined("ann")
    tab = ann.open_tab("/")
    for _ in 0..3 { tab.click(lower) }
    expect shown_limit(tab) == "0" and tab.is_disabled(lower)

    ann.send(Server.preferences.set_limit(19))
    tab.reload()
    tab.click(raise)
    expect shown_limit(tab) == "20" and tab.is_disabled(raise)

    for limit in [-1, 21] {
      reply = ann.post("/_calls/preferences/set_limit", "\{\"limit\":{limit}}")
      expect reply.contains("Choose a limit from 0 to 20.")
    }
  })
}

test "three quick clicks take a limit of 3 to 0" with scenarios, test_tabs {
  play(() => {
    firm = Company(everyone)
    tab = firm.of("di").open_tab("/")
    tab.double_click(lower)
    wait(200ms)
    tab.click(lower)
    expect shown_limit(tab) == "0"
    tab.reload()
    expect shown_limit(tab) == "0" and firm.holders(firm.ask("ann")) == "bo cy ed"
  })
}

test "seven quick presses of Enter all count while replies are slow" with scenarios, test_tabs {
  play(() => {
    firm = Company("flo")
    tab = firm.of("flo").open_tab("/")
    tab.focus(raise)
    for _ in 0..7 {
      tab.set_network(:late_reply(1s), optional: true)
      tab.press("enter")
      wait(100ms)
    }

    wait(10s)
    expect shown_limit(tab) == "10" and firm.limit_of("flo") == 10
  })
}

test "quick taps stop at 20, and go on from there" with scenarios, test_tabs {
  play(() => {
    firm = Company("gus")
    firm.set_limit("gus", 19)
    tab = open_on_phone("gus")
    tab.set_network(:late_reply(1s))
    for button in [raise, raise, lower] {
      if tab.is_enabled(button) { tab.tap(button) }
    }

    wait(10s)
    expect shown_limit(tab) == "19" and firm.limit_of("gus") == 19
  })
}

test "a press whose reply is lost counts once" with scenarios, test_tabs {
  play(() => {
    firm = Company("ed")
    tab = firm.of("ed").open_tab("/")
    tab.set_network(:lost_reply(1))
    tab.click(raise)
    wait(1m)
    expect shown_limit(tab) == "4" and firm.limit_of("ed") == 4
  })
}

test "a press that can't be saved is reported, and can be made again" with scenarios, test_tabs {
  play(() => {
    firm = Company("ed")
    tab = firm.of("ed").open_tab("/")
    tab.set_network(:offline)
    tab.click(raise)
    wait(1m)
    tab.set_network(:ok)
    wait(1m)
    expect tab.has_text(role(:alert), "The server can't be reached.")
    expect shown_limit(tab) == "3" and firm.limit_of("ed") == 3
    tab.click(raise)
    expect shown_limit(tab) == "4" and firm.limit_of("ed") == 4
  })
}

test "a step that failed is still reported once a later one is saved" with scenarios, test_tabs {
  play(() => {
    firm = Company("ed")
    tab = firm.of("ed").open_tab("/")
    tab.set_network(:offline)
    tab.click(raise)
    wait(25s)
    tab.click(raise)
    wait(7s)
    tab.set_network(:ok)
    wait(1m)
    expect tab.has_text(role(:alert), "The server can't be reached.")
    expect shown_limit(tab) == "4" and firm.limit_of("ed") == 4
  })
}

test "a step up takes a question that was waiting" with scenarios, test_tabs {
  play(() => {
    firm = Company("ann bo")
    firm.set_limit("bo", 0)
    id = firm.ask("ann")
    firm.of("bo").open_tab("/").click(raise)
    expect firm.holders(id) == "bo"
  })
}

// The line about a person's room changes with their limit, and mustn't push the buttons about.
test "a press never moves the buttons from under the next one" with scenarios, test_tabs {
  set_time_limit(2m)
  play(() => {
    firm = Company("ann bo")
    _ = firm.ask("ann")
    firm.set_limit("bo", 0)
    tab = firm.of("bo").open_tab("/")
    for width in [320, 360, 390, 480, 600, 800, 1280] {
      tab.resize(width, 800)
      places = tab.bounding_boxes(css(".limit button"))
      for button in [raise, lower] {
        for _ in 0..11 {
          tab.click(button)
          expect tab.bounding_boxes(css(".limit button")) == places
        }
      }
    }
  })
}

type Way = click | double_click | enter | space

table Pause | time: Duration {
  no_time   | 0ms
  instant   | 50ms
  quick     | 200ms
  slow      | 700ms
  long      | 3s
}

// A page gets over each of these by itself.
table Fault    | mode: NetworkMode {
  no_fault     | :ok
  lost_request | :lost_request(1)
  lost_reply   | :lost_reply(1)
  late_request | :late_request(5s)
  late_reply   | :late_reply(1500ms)
  repeat       | :repeat(1s)
}

data Press { is_up: Bool, way: Way, fault: Fault, pause: Pause }

// Returns the limit that the press should leave. A button may only be disabled at its end.
fn Press.make(self, tab: BrowserTab, limit: Int) -> Int {
  (button, change, end) = if @is_up { (raise, 1, 20) } else { (lower, -1, 0) }
  expect tab.is_enabled(button) or limit == end
  if tab.is_disabled(button) { return limit }
  tab.set_network(@fault.mode, optional: true)
  match @way {
    :click => tab.click(button)
    :double_click => tab.double_click(button)
    :enter => tab.press_in(button, "enter")
    :space => tab.press_in(button, "space")
  }

  wait(@pause.time)
  (limit + change * (if @way is :double_click { 2 } else { 1 })).clamp(0, 20)
}

test "each press is one step, in order, however it comes" (start: Limit, presses: [Press; 10])
    with scenarios, test_tabs {
  set_time_limit(5m)
  play(() => {
    firm = Company("di")
    firm.set_limit("di", start)
    tab = firm.of("di").open_tab("/")
    var limit: Int = start
    for press in presses {
      limit = press.make(tab, limit)
      expect shown_limit(tab) == "{limit}"
    }

    wait(1m)
    expect firm.limit_of("di") == limit and shown_limit(tab) == "{limit}"
  })
}

// These can't reach 0 or 20, where it would matter whose press the server got first.
test "presses on two devices at once all count" (presses: [(Bool, Press); 5])
    with scenarios, test_tabs {
  set_time_limit(5m)
  play(() => {
    firm = Company("di")
    firm.set_limit("di", 10)
    (desk, laptop) = (firm.of("di").open_tab("/"), open_tab("/", browser: "laptop"))
    sign_in_by_form(laptop, "di", "a-password")
    var limit = 10
    for (is_at_desk, press) in presses {
      limit = press.make(if is_at_desk { desk } else { laptop }, limit)
    }

    wait(1m)
    expect firm.limit_of("di") == limit
    expect [shown_limit(desk), shown_limit(laptop)] == ["{limit}", "{limit}"]
  })
}
