expect longest([]) == Streak { first: 0, length: 0 }
expect longest([false, false]).length == 0
expect longest([true, false, true, true, false, true]) == Streak { first: 2, length: 2 }
expect longest([false, true, false, true]) == Streak { first: 1, length: 1 }

expect current([]) == 0
expect current([true, true, false]) == 0
expect current([true, true, true, false, true, true]) == 2
