# Tailor Under the Mango Tree

An idle workshop for the terminal, where every garment is cut from real rectangles of cloth.
