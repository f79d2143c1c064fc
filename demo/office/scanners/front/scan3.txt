Bo Chan/Oak Brokers/1099-B/1
