@1
# The living cell
Every living thing, from a mushroom to a whale, is made of cells. Most are too small to see. Yet each one eats, grows, and mends itself.
A thin membrane holds the cell together. It lets food in, and it lets waste out.

@2
## Inside the nucleus
Near the middle sits the nucleus. It keeps the instructions, written along threads called chromosomes. When the cell needs a protein, it copies one instruction, and sends the copy out.

@3
# How cells divide
First, every chromosome is copied. Then the copies line up, part, and move to opposite ends. The membrane pinches in. Where there was one cell, there are two.
