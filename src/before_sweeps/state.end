
4145393200 8691 24 2 4168
