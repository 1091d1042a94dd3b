# An ordinary morning, with a power cut.
add website; assign website ann
log website 3
cut 2 for 60

# This crashes halfway, on every node that tries it.
import: add payroll; log website 40; crash; assign payroll bob

# These depend on it.
add payslips; log payroll 2
assign payslips cy
after import; add audit

# These don't.
log website 1; finish website
add backups; assign backups bob
