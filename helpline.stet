// The call flow of a helpline that answers in South Africa's eleven spoken official languages.
