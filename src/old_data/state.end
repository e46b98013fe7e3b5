
1359859025 15962 39 2 5003
