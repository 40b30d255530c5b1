import ./instructions { inserting, repealing, replacing }

expect describe(inserting("3-2", "Roofs", "Green.")) == "Insert section 3-2 (Roofs)."
expect describe(repealing("4")) == "Repeal section 4."

expect describe(replacing("5", "10 m", "12 m", times: 3))
  == "In section 5, replace “10 m” (occurring 3 times) with “12 m”."

expect describe(replacing("5", " limits", "", part: :heading))
  == "In the heading of section 5, delete “ limits” (occurring once)."

expect explain(replacing("5", "10 m", "12 m"), :wrong_count(2))
  == "Those words occur twice in section 5 by then."
