Xёюj╘▐╔ё ┴-есив-ьnB2А┴У4С▐]-{╦⌡