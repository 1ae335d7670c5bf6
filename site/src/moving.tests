// Page tests of trying and making moves.
import test_tabs { css, open_tab }

with test_tabs

test "a move shows which links break or land elsewhere, and their new targets" {
  tab = open_tab("/")
  tab.click("Try a move")
  tab.click("Bring the browser into /usr")
  expect tab.texts(css(".plan")) == ["The folder /opt/aurora would become /usr/lib/aurora."]
  expect tab.texts(css(".tally dd")) == ["7", "1", "0", "2"]
  expect tab.texts(css(".effect ins")) == [
    "../../../../opt/openssl/libssl.so", "../../../share/hunspell",
    "../lib/aurora/current/aurora-bin", "/usr/lib/aurora/current/icon.png",
  ]
  expect tab.texts(css(".effect.fate-redirected header code"))
    == ["/opt/aurora/128.0/libssl.so", "/usr/lib/aurora/128.0/libssl.so"]
  expect tab.texts(css(".effect.fate-redirected .stages p"))
    == ["/opt/openssl/libssl.so.1.1", "/usr/lib/openssl/libssl.so.3", "/opt/openssl/libssl.so.1.1"]
  expect tab.texts(css(".effect .needs"))
    == List.filled(4, "It goes by way of the repair to /usr/bin/aurora.")

  tab.click("Trails of /usr/bin/aurora")
  expect tab.texts(css(".after .trail .stop .why")) == ["There's no “aurora” in /opt"]
  expect tab.texts(css(".repaired .trail li:last-child .place"))
    == ["/usr/lib/aurora/128.0/aurora-bin"]
}

test "a link left behind saves the links that come in, but not those that go out" {
  tab = open_tab("/")
  tab.click("Try a move")
  tab.click("Bring the browser into /usr")
  tab.click("Leave a link behind")
  expect tab.texts(css(".tally dd")) == ["1", "1", "0", "8"]
  expect tab.texts(css(".effect.fate-breaks h4")) == ["/opt/aurora/128.0/dictionaries"]
}

test "a repair says so when it needs another" {
  tab = open_tab("/")
  tab.click("Try a move")
  tab.type("Move", "/usr/lib/libz.so.1")
  tab.type("to", "/opt/z/")
  expect tab.texts(css(".plan"))
    == ["The link /usr/lib/libz.so.1 would become /opt/z/libz.so.1, in a new folder."]
  expect tab.texts(css(".effect ins"))
    == ["/opt/z/libz.so.1", "../../opt/z/libz.so.1", "../../usr/lib/libz.so.1.3"]
  expect tab.texts(css(".effect .needs"))
    == List.filled(2, "It also needs the repair to /usr/lib/libz.so.1.")
}

test "a move that's half written or impossible gets a sentence, and no preview" {
  tab = open_tab("/")
  tab.click("Try a move")
  tab.type("Move", "/usr")
  expect tab.count(css(".empty")) == 1
  tab.type("to", "/bin")
  expect tab.texts(css(".alert")) == ["A folder can't be moved into itself."]
  tab.type("Move", "/usr/nope")
  expect tab.texts(css(".alert")) == ["There's nothing there to move. There's no “nope” in /usr."]
  expect tab.count(css(".tally")) == 0
}
