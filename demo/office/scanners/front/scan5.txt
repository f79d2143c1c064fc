Cy Diaz/Acme/W-2/1
