Ann Lee/Oak Brokers/1099-B/2
