# Back In Stock Waves
A broker that tells waiting shoppers about restocks in waves sized to the stock.
