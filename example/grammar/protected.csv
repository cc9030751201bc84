name
Dŵr Cymru
Galeri
Morrisons
Pontio
Tesco
Tŷ Pawb
