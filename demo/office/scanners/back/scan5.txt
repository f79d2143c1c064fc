Ann Lee/Acme/W-2c/1
