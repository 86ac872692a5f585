// Follows the steps under "Trying it" in README.md.
import test_tabs { css, open_tab }
import server/scenarios
import ./account { sign_in_by_form }
import ./helpers { day }
import ./main { play }
import ./model { plus }
import ./schedule { months_after }

test "a newcomer plans a yearly task and records an occasion, whatever the day"
    with scenarios, test_tabs {
  play(() => {
    // These are a Monday, a Saturday, the 31st of August, New Year's Eve and a leap day.
    days_later = each(0, 5, 183, 305, 365)
    scenarios.move_clock(24h * days_later)
    (today, tab) = (plus(day("2027-03-01"), days_later), open_tab("/"))
    sign_in_by_form(tab, "admin", "a-password")

    tab.click("People")
    tab.click("Invite someone")
    tab.type("Their name", "Sam")
    tab.type("Their email", "sam@example.com")
    tab.click("Invite")

    tab.click("My handover")
    tab.type("Your last day", "{months_after(today, 6)}")
    tab.click("Start my handover")

    tab.click("Add a task")
    tab.type("Task", "Shutdown")
    tab.type("Successor", "Sam (0 tasks)")
    tab.type("Next date", "{months_after(today, 1)}")
    tab.type("Repeats", "Once a year")
    tab.click("Add task")
    expect tab.texts(css(".verdict strong")) == ["2 occasions missing"]

    tab.click("Add rehearsals for Shutdown")
    expect tab.count(css("dialog input")) == 2
    tab.click("Add to the plan")
    expect tab.has_text(css(".verdict strong"), "Hands over")

    tab.click(css(".timeline a", text: "Shutdown"))
    tab.click(css("tbody tr:nth-child(1) button", text: "Record early"))
    tab.click("Save record")
    expect tab.texts(css("td .status"))[..3] == ["Watched", "Do it supervised", "Do it alone"]
    expect tab.has_text(css("tbody tr:nth-child(1)"), "Today")
  })
}
