expect hide_name("I'm José. The ORTEGA farm is Jose's.", "José Ortega")
  == "I'm [hidden]. The [hidden] farm is [hidden]'s."

expect hide_name("I will go. Ask Will or Willa.", "Will Park")
  == "I will go. Ask [hidden] or Willa."

expect hide_name("i am will park", "Park, Will") == "i am [hidden] [hidden]"
expect hide_name("A plan by Mary-Ann", "mary-ann A. Lee") == "A plan by [hidden]-[hidden]"
expect hide_name("Write to (al99@example.org) @ noon", "Ada Lee") == "Write to ([hidden]) @ noon"
expect hide_name("我是王小明。", "王小明") == "我是[hidden]。"
expect hide_name("", "Ada Lee") == ""

test "with no name or address to hide, an answer is left as it was" (answer: Text) {
  if not answer.has('@') { expect hide_name(answer, "") == answer }
}
