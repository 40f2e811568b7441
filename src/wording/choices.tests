expect default_choice(each("Print? [y/N] ", "Correct (Y/N)? ", "Proceed [no]: ")) == :no
expect default_choice("Print? [Y/n] ") == :yes
expect default_choice(each("Confirm invoice no: ", "Correct? ", "")) is none

expect asks_yes_or_no(each("Again [Y/n]: ", "Is it wrong? ", "Invalid. Try again? "))
expect not asks_yes_or_no(each("Invalid, try again: ", "Incorrect. Fee? ", "What is the fee? "))
