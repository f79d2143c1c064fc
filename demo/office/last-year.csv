client,preparer,issuer,form
Ann Lee,Pat,Acme,W-2
Ann Lee,Pat,Oak Brokers,1099-B
Bo Chan,Sam,Acme,W-2
Bo Chan,Sam,Elm Bank,1098
Bo Chan,Sam,Oak Brokers,1099-B
Cy Diaz,Sam,Acme,W-2
Cy Diaz,Sam,Elm Bank,1098
