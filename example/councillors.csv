name,address
Ann Lee,ann@town.example
Bo Diaz,bo@town.example
