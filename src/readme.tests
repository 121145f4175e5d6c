// The example in README.md, step by step. If one of them changes, change the other.
import test_tabs { css, open_tab }
import server/scenarios { becomes_true }
import ./account { create_account_by_form, sign_in_by_form }
import ./main { play }
import ./screens { log_by_form, safe_pages }

test "filling a gap opens a question and moves the safe page" with scenarios, test_tabs {
  play(() => {
    desk = open_tab("/")
    sign_in_by_form(desk, "admin", "a-password")
    desk.click("Start a class")
    desk.type("Class name", "Period 3")
    desk.type("Book title", "The Great Gatsby")
    desk.type("Number of pages", "200")
    desk.type("Finish by", "2027-04-01")
    desk.click("Start the class")
    code = desk.texts(css(".join-code")).join("")

    desk.click("Questions")
    desk.type("Page", "30")
    desk.type("Question", "Is Nick honest?")
    desk.click("Pin it")
    desk.click("Discussion")

    tab = open_tab("/", browser: "private window")
    create_account_by_form(tab, "Ann")
    tab.type("Class code", code)
    tab.click("Join class")

    log_by_form(tab, "1", "20")
    log_by_form(tab, "26", "40")
    expect tab.is_visible("5 pages to log before it opens")
      and not tab.is_visible("Is Nick honest?")
    expect becomes_true(5s, () => safe_pages(desk) == "Through page 20")

    tab.click(css("button", text: "pages 21–25"))
    tab.click("Log pages")
    expect tab.is_visible("Is Nick honest?") and tab.is_visible("Your answer for page 30")
    expect becomes_true(5s, () => safe_pages(desk) == "Through page 40")
  })
}
