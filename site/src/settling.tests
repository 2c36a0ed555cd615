import ./camera { Camera }

expect generations_to_settle(Rig.of([])) == 0

// 2 to the 10th is 1,024, which isn't enough to shrink a diagonal of 1,414.
expect generations_to_settle(Rig.of([Camera { scale: 0.5 }, Camera { scale: 0.1 }])) == 11
expect generations_to_settle(Rig.of([Camera { scale: 0.1 }, Camera { scale: 0.95 }])) == 142
