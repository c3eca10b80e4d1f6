// A box of fields to type into, whether it's for a form or for an export's file name.

pub data Field { label: Text, hint: Text, typed: Text = "" }

pub data Mistake { field: Size, message: Text }

pub data Prompt { title: Text, fields: List<Field>, mistake: Mistake? = none }
