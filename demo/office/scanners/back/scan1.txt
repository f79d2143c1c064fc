Ann Lee/Acme/W-2/1
