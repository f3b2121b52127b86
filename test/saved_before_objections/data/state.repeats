VёБEZ)є ЉлњІW3п`У а0t‡ќбn‡ыZ„”Ка	