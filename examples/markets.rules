# A sample to start from. Check its holidays and hours against the official ones before you publish.

calendar br
  holiday "Confraternização Universal" jan 1
  holiday "Carnaval" easter -48
  holiday "Carnaval" easter -47
  holiday "Paixão de Cristo" easter -2
  holiday "Tiradentes" apr 21
  holiday "Dia do Trabalho" may 1
  holiday "Corpus Christi" easter +60
  holiday "Independência" sep 7
  holiday "Nossa Senhora Aparecida" oct 12
  holiday "Finados" nov 2
  holiday "Proclamação da República" nov 15
  holiday "Consciência Negra" nov 20 from 2024
  holiday "Natal" dec 25

calendar str
  holidays from br
  hours 06:30-18:30
  short "Véspera de Natal" 06:30-13:00 dec 24
  short "Último dia útil do ano" 06:30-13:00 dec 31 observed sat -1 sun -2

calendar us
  holiday "New Year's Day" jan 1 observed sun +1
  holiday "Martin Luther King Jr. Day" 3rd mon of jan
  holiday "Washington's Birthday" 3rd mon of feb
  holiday "Memorial Day" last mon of may
  holiday "Juneteenth" jun 19 from 2021 observed sun +1
  holiday "Independence Day" jul 4 observed sun +1
  holiday "Labor Day" 1st mon of sep
  holiday "Columbus Day" 2nd mon of oct
  holiday "Veterans Day" nov 11 observed sun +1
  holiday "Thanksgiving" 4th thu of nov
  holiday "Christmas" dec 25 observed sun +1

calendar euro
  holiday "New Year's Day" jan 1
  holiday "Good Friday" easter -2
  holiday "Easter Monday" easter +1
  holiday "Labour Day" may 1
  holiday "Christmas" dec 25
  holiday "St Stephen's Day" dec 26
