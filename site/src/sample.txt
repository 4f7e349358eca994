Dark mode
Work offline
Sign in with a company account
Search inside attachments
Export to a spreadsheet
A faster first load
Weekly summary email
Undo for bulk edits
Share a read-only link
Calendar sync
A shorter sign-up
Keyboard shortcuts
