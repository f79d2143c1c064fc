ANN LEE/Oak Brokers/1099-B/1
