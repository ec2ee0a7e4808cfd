// The dialog that moves the diary's first night later.
