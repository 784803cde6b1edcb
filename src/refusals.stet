// A command that can't be done, and what to tell the stylist.
pub data Refused { message: Text }
