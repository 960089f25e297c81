# Notes

## Open questions
SPEC.md is a brief, so these were decided without the owner.
- **What is abandoning the nest good for?** Here the bird spends an hour on the shore, where its hunger doesn't grow. So a bird that can't wait any longer pays with the eggs' warmth, and no bird starves.
- **Does sitting warm the eggs up again?** Here it doesn't. The warmth that's left is the pair's score.
- **Who moves on a tie?** Here it's always the female.
- **What is "a season of cards"?** Here it's a row of weather cards that both players see, along with the trips in their hands.

## Rules that must always hold
1. Every season that we're dealt can be won with both hands visible, and the schedule that we're shown afterward wins it.
2. The bird that's earliest on the clock moves next, and a tie always goes to the female.
3. Our eggs lose warmth only during hours when neither of us is sitting.
4. My mate isn't shown my hunger or my cards until the season is over, and nothing that I type reaches them but my moves.
5. A move that's refused costs me nothing, and on my turn I always have a move.
6. The replay shows what we really did.
