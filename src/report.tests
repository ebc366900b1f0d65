fn written(numerator: Int, denominator: Int, decimals: Decimals? = none) -> Text {
  length_text(Integer.from_int(Number(numerator).units), Integer.from_int(denominator), decimals)
}

expect [written(0, 7), written(24, 2), written(2, 6), written(74, 6)]
  == ["0", "12", "1/3", "12 1/3"]

expect [written(2, 3, 2), written(1, 300, 3), written(5, 2, 0)] == ["0.67", "0.003", "3"]
expect [written(0, 1, 1), written(9999, 1000, 2)] == ["0.0", "10.00"]
