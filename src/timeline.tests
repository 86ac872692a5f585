// Reads the timeline back, and compares it with answers that were worked out by hand.
import calls { Edit }
import test_tabs { BrowserTab, css }
import server/scenarios
import ./helpers { busy_plant, day, going_away, new_plant }
import ./main { play }
import ./handovers
import ./people { invited }
import ./rehearsals

with scenarios, test_tabs

test "each task shows when it's handed over, or exactly how many occasions it lacks" {
  play(() => {
    tab = busy_plant().marta.open_tab("/")
    expect tab.texts(css(".timeline .name a, .timeline .verdict strong, .timeline .verdict small"))
      == [
        "Emissions report to the regulator", "3 occasions missing",
        "Relief valve pop tests", "1 occasion missing",
        "Annual boiler shutdown and inspection", "1 occasion missing",
        "Cooling tower clean", "Hands over Oct 22, 2027", "No date to spare",
        "Standby generator load test", "Hands over Jul 9, 2027", "3 dates to spare",
        "Steam trap survey", "Hands over May 12, 2027", "12 dates to spare",
        "Boiler water chemistry", "Handed over Mar 31, 2027",
      ]
    rings = [1, 2, 3, 4].map(row => tab.count(css(".timeline li:nth-child({row}) .missing")))
    expect rings == [3, 1, 1, 0]
    expect tab.texts(css(".stats dd")) == ["3", "5", "3", "1 of 7"]
  })
}

fn style_of(tab: BrowserTab, target: Str) -> Text { tab.attribute(target, "style") else "" }

test "a mark is drawn at its date, and a bar runs from the first stage to the handover" {
  play(() => {
    // From the 1st of March through the 19th of April is 50 days, so each takes 2% of the track.
    plant = new_plant()
    _ = plant.marta.send(
      Server.handovers.move_last_day(Edit.of(day("2027-10-29"), day("2027-04-19")))
    )
    boiler = plant.add_task("Boiler", "2027-03-01", :monthly)
    plant.sign_off(boiler, "2027-03-01", :watch)
    plant.marta.send(Server.rehearsals.add(boiler, [
      some(day("2027-03-11")), some(day("2027-04-19")),
    ]))

    tab = plant.marta.open_tab("/")
    expect tab.count(css(".timeline .mark")) == 4 and tab.texts(css(".month")) == ["Mar", "Apr"]
    for (kind, label, left) in [
      (".disc.passed", "Mar 1, 2027: Watched", 1),
      (".disc.rehearsal", "Mar 11, 2027: Do it supervised (rehearsal)", 21),
      (".disc:not(.passed)", "Apr 1, 2027: Do it alone", 63),
      (".tick", "Apr 19, 2027: Spare (rehearsal)", 99),
    ] {
      expect style_of(tab, css("{kind}[aria-label='{label}']")) == "left: {left}%;"
    }

    expect style_of(tab, css(".bar")) == "left: 1%; width: 62%;"
    expect style_of(tab, css(".today")) == "left: 1%;"
  })
}

test "her days away are shaded on every row, and a successor's on their own" {
  play(() => {
    (plant, (jonas, jonas_id)) = (new_plant(), invited("Jonas"))
    _ = plant.marta.send(
      Server.handovers.move_last_day(Edit.of(day("2027-10-29"), day("2027-04-19")))
    )
    _ = plant.add_task("Boiler")
    _ = plant.add_task("Pumps", "2027-03-03", :once, successor_id: jonas_id)
    plant.marta.send(going_away(plant.marta_id, "2027-03-11", "2027-03-15"))
    for (first, last) in [
      ("2027-02-20", "2027-03-01"), ("2027-04-18", "2027-05-01"), ("2027-04-20", "2027-04-21"),
    ] {
      plant.sam.send(going_away(plant.sam_id, first, last))
    }

    tab = plant.marta.open_tab("/")
    expect tab.count(css("li .away")) == 4
    for (row, label, style) in [
      (1, "Marta is away, Mar 11, 2027 to Mar 15, 2027", "left: 20%; width: 10%;"),
      (2, "Marta is away, Mar 11, 2027 to Mar 15, 2027", "left: 20%; width: 10%;"),
      (1, "Sam is away, Feb 20, 2027 to Mar 1, 2027", "left: 0%; width: 2%;"),
      (1, "Sam is away, Apr 18, 2027 to May 1, 2027", "left: 96%; width: 4%;"),
    ] {
      expect style_of(tab, css("li:nth-child({row}) .away[aria-label='{label}']")) == style
    }

    expect [plant.sam, jonas].map(it => it.open_tab("/").count(css("li .away"))) == [3, 1]
  })
}

test "after the last day, a task that wasn't finished still shows what it lacked" {
  play(() => {
    var plant = new_plant()
    plant.sign_off(plant.add_task("Boiler", "2027-03-01", :monthly), "2027-03-01", :watch)
    plant.skip_days(300)
    tab = plant.marta.open_tab("/")
    expect tab.texts(css(".verdict strong")) == ["2 occasions missing"]
    expect style_of(tab, css(".bar")).contains("width: 99.79")  // It runs to the end.
    expect tab.has_text(css("hgroup"), "That has passed") and tab.count(css(".today")) == 0
  })
}

test "the timeline offers rehearsals through her last day, and none after it" {
  play(() => {
    var plant = new_plant()
    _ = plant.add_task("Drill")
    (days, is_offered) = each((242, true), (243, false))
    plant.skip_days(days)
    tab = plant.marta.open_tab("/")
    expect tab.is_visible("Add rehearsals for Drill") == is_offered
    expect tab.is_visible("Rehearse all that fall short") == is_offered
  })
}

test "the timeline can be narrowed to one successor, and a gap closed from it" {
  play(() => {
    tab = busy_plant().marta.open_tab("/")
    expect tab.texts(css(".successors button"))
      == ["Everyone", "Jonas Berg (2)", "Priya Raman (2)", "Sam (3)"]
    tab.click("Priya Raman (2)")
    expect tab.texts(css(".timeline .name a"))
      == ["Emissions report to the regulator", "Cooling tower clean"]

    tab.click("Add rehearsals for Emissions report to the regulator")
    tab.click("Add to the plan")
    expect tab.count(css(".timeline li .rehearsal")) == 3 and tab.count(css("li .missing")) == 0
    expect tab.texts(css(".stats dd")) == ["2", "2", "4", "1 of 7"]
  })
}

test "the engineer sees what she has to record, and what's next" {
  play(() => {
    plant = busy_plant()
    tab = plant.marta.open_tab("/")
    expect tab.texts(css(".due a, .due small")) == [
      "Standby generator load test", "Apr 9 · Jonas Berg",
      "Steam trap survey", "Today · Jonas Berg",
    ]
    expect tab.texts(css(".upcoming small, .upcoming .badge")) == [
      "Apr 22 · Priya Raman", "Watch",
      "Apr 28 · Jonas Berg", "Do it supervised",
      "May 9 · Jonas Berg", "Watch",
    ]

    tab.click("Record Standby generator load test")
    tab.click("Save record")
    expect tab.texts(css(".due a")) == ["Steam trap survey"]
    expect tab.is_visible("Hands over Jun 9, 2027")

    his = plant.sam.open_tab("/handovers/{plant.marta_id}")
    expect his.count(css(".timeline li")) == 3 and his.count(css("main button")) == 0
  })
}
