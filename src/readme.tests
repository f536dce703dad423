// The example in README.md, step by step.
import test_tabs { BrowserTab, css, open_tab }
import server/scenarios
import ./helpers { join_by_form, sign_in_by_form }
import ./main { play }

fn sign_out(tab: BrowserTab) {
  tab.click("Account menu")
  tab.click("Sign out")
}

test "three people join, post, ask and accept, and see the shares that README.md gives"
    with scenarios, test_tabs {
  set_time_limit(2m)
  play(() => {
    tab = open_tab("/")
    join_by_form(tab, "Ann")
    tab.click("Post a trip")
    tab.type("Start in", "Lisbon")
    tab.type("Stop 1", "Coimbra")
    tab.type("Fuel to stop 1", "20")
    tab.click("Add the next town")
    tab.type("Stop 2", "Porto")
    tab.type("Fuel to stop 2", "16")
    tab.type("Leaves", "2027-03-02T09:00")
    tab.click("Post this trip")

    for (name, town, quote) in [("Bo", "Lisbon", "€18.00"), ("Cy", "Coimbra", "€8.00")] {
      sign_out(tab)
      join_by_form(tab, name)
      tab.click("Lisbon → Porto")
      tab.type("Get in at", town)
      expect tab.texts(css(".price dd")) == [quote, quote]
      tab.click("Ask to ride")
    }

    for (name, share) in [("Ann", "€15.34"), ("Bo", "€15.33"), ("Cy", "€5.33")] {
      sign_out(tab)
      sign_in_by_form(tab, name, "a-password")
      tab.click("Lisbon → Porto")
      if name == "Ann" {
        for button in ["Accept Bo", "Accept Cy"] { tab.click(button) }
      }

      rows =
        tab.texts(css(".shares td")).chunks(4).map(row => row.join(" | ").replace(" (you)", ""))
      expect rows == [
        "Ann (driver) | Lisbon → Porto | €36.00 | €15.34",
        "Bo | Lisbon → Porto | €18.00 | €15.33",
        "Cy | Coimbra → Porto | €8.00 | €5.33",
      ]
      tab.click("My trips")
      expect tab.texts(css("td.amount")) == [share]
    }
  })
}
