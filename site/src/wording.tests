fn standing_at(qualifying: Size, uncertain: Size) -> Text {
  standing(Tally { qualifying, uncertain, nonqualifying: 365 - qualifying - uncertain }, 330)
}

expect standing_at(330, 4) == "The firm days reach 330 exactly, with none to spare."
expect standing_at(333, 4) == "The firm days reach 330, with 3 to spare."
expect standing_at(329, 1) == "The firm count is 1 day short of 330, with 1 day still uncertain."
expect standing_at(328, 0) == "The count is 2 days short of 330."

expect standing_at(320, 4)
  == "Even if every uncertain day qualified, the count would be 6 days short of 330."
