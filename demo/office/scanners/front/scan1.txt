Bo Chan/Acme/W-2/1
