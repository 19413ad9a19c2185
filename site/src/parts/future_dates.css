.future-dates { max-width: none; }
