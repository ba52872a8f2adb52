// How a sum of money is written.

pub fn pounds(amount: Int) -> Text {
  "{if amount < 0 { "−" } else { "" }}£{amount.abs().with_commas()}"
}

expect [0, -230, 2380].map(pounds) == ["£0", "−£230", "£2,380"]
