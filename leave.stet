// Explains an employee's leave balance, and tests whether it covers a new vacation.
