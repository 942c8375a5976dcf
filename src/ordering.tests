expect sorted_places([7, 3, 7, 1]) == [3, 1, 0, 2]
expect map_in([2, 0, 3, 1], at => 10 * at) == [0, 10, 20, 30]
