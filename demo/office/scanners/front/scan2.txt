Bo Chan/Elm Bank/1099-SA/1
