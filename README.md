# Zebra Suit Drill
Set patrols and gates for a zoo's escape rehearsal. SPEC.md describes the game.
